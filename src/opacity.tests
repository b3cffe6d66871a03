test "a move's points are rounded up, in either direction" {
  expect points_between(112, 138) == 10.2  // 10.196
  expect points_between(61, 32) == 11.38   // 11.373
  expect points_between(51, 102) == 20 and points_between(7, 7) == 0
}

test "a gap takes enough 255ths to cover it" {
  expect [alpha_to_cover(0), alpha_to_cover(0.01), alpha_to_cover(100)] == [0, 1, 255]
  expect alpha_to_cover(5.09) == 13 and alpha_to_cover(5.1) == 14  // 13 of them are 5.098.
}
