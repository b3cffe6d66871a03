// The C side of libm.stet.
// cc: -lm
#include <math.h>
#include "stet.h"

static F64List libm_pow(F64Slice bases, double exponent) {
  F64List powers = {0};
  for (size_t i = 0; i < bases.size; i++) stet_push(&powers, pow(bases.data[i], exponent));
  return powers;
}

static F64List libm_cbrt(F64Slice values) {
  F64List roots = {0};
  for (size_t i = 0; i < values.size; i++) stet_push(&roots, cbrt(values.data[i]));
  return roots;
}
