// These tests call the real C library, in its sandbox.

test "pow raises each base, in order" {
  expect Libm.pow([0.0, 1.0, 4.0, 0.25], 1.5) == [0.0, 1.0, 8.0, 0.125]
  expect Libm.pow([], 2.4).is_empty()
}

test "cbrt takes each root, in order" {
  expect Libm.cbrt([0.0, 1.0, 8.0, -64.0]) == [0.0, 1.0, 2.0, -4.0]
  expect Libm.cbrt([]).is_empty()
}
