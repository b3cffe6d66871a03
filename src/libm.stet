// The GNU C library's pow and cbrt, which libm.c calls. Each call goes to another process, so the
// operations take whole lists.

pub port Libm {
  pow(bases: [F64], exponent: F64) readonly -> List<F64>
    guarded claim result.size == bases.size

  cbrt(values: [F64]) readonly -> List<F64>
    guarded claim result.size == values.size
}
