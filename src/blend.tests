import ./samples { Rgb, color }

test "a translucent layer gives the nearest whole channel values" {
  expect over(color("#00000080"), color("#ffffff")) == color("#7f7f7f")
  expect over(color("#ff800033"), color("#0102f3")) == color("#341bc2")  // 51.8, 27.2 and 194.4
}

test "an opaque layer hides what's below, and a clear one shows it" (top: Rgb, bottom: Rgb) {
  expect over(top.color(), bottom.color()) == top.color()
  expect over(top.color().with_alpha(0), bottom.color()) == bottom.color()
}

test "more opacity may bound one channel from above and another from below" {
  red = Bounds { low: color("#ff000033"), high: color("#ff0000cc") }
  expect red.over(Bounds { low: color("blue"), high: color("blue") })
    == Bounds { low: color("#330033"), high: color("#cc00cc") }
}
