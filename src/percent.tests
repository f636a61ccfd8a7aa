fn share_of(typed: Str, count: Size) -> Size {
  (Percent.read(typed) else panic("the tests' percentages are good")).of(count)
}

test "a share is rounded up" {
  expect share_of("25%", 8) == 2
  expect share_of("10%", 11) == 2
  expect share_of("0.01%", 11) == 1
  expect share_of("0.00%", 11) == 0
  expect share_of("100%", Size.max_items()) == Size.max_items()
}

// In floats, 0.07 * 100 is over 7 and 0.28 * 25 is too, and the long ones can't be told apart.
test "a share is worked out exactly" {
  expect share_of("7%", 100) == 7
  expect share_of("28%", 25) == 7
  expect share_of("33.{"3".repeat(40)}%", 3) == 1
  expect share_of("33.{"3".repeat(39)}4%", 3) == 2
  expect share_of("0.{"0".repeat(400)}1%", 3) == 1
}

test "a share is the first number that reaches it" {
  count = each(0, 1, 3, 8, 11, 25, 100, 191)
  for tenths in 0..=1000 {
    var first = 0
    while 1000 * first < tenths * count { first += 1 }
    expect share_of("{tenths / 10}.{tenths % 10}%", count) == first
  }
}
