test "a forecast is rounded up, so it never reads as within the limit" {
  shown =
    [1, 999, 1000, 1001, 4001, 8700, 123_456].map(megabytes => memory_text(natural(megabytes)))
  expect shown.join(" ") == "1MB 999MB 1.0GB 1.1GB 4.1GB 8.7GB 123.5GB"
}
