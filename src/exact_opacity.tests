fn reaches(fainter: Str, stronger: Str, gap: Points) -> Bool {
  ExactOpacity.of_css(stronger).is_above(ExactOpacity.of_css(fainter), gap)
}

test "every digit of an opacity counts" {
  expect reaches("0.5", "0.6", 10) and not reaches("0.5", "0.6", 10.01)

  zeros = "0".repeat(6000)
  expect not reaches("0.5{zeros}1", "60.{zeros}1%", 10)
  expect reaches("50.{zeros}1%", "0.6{zeros}1", 10)
  expect reaches("0.{zeros}5e6000", "6{zeros}e-6001", 10)
}

test "a huge exponent is clipped, and not multiplied out" {
  nothing = each("1e-999999999", "1e-99999999999999999999", "0e99999999999999999999", "-1e300")
  expect reaches(nothing, "0.03", 2.99) and not reaches(nothing, "0.03", 3.01)
  expect reaches("0.9", "1e300", 10) and not reaches("0.9", "1e300", 10.01)
}
