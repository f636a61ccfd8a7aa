fn megabytes_in(text: Str) -> Text? { MemoryLimit.read(text).map(limit => "{limit.megabytes}") }

test "a limit is a whole number of MB or GB" {
  expect megabytes_in("1MB") == "1"
  expect megabytes_in("500MB") == "500"
  expect megabytes_in("016GB") == "16000"
  expect megabytes_in("99999999999999999999GB") == "99999999999999999999000"
  expect MemoryLimit.read("4GB") == MemoryLimit.usual()
}

test "anything else is no limit" {
  number = each("", "0", "00", "-4", "+4", "1.5", "1,000", "1_000", "1e3", " 4", "4 ", "4MB", "4GB")
  expect megabytes_in("{number}{each("MB", "GB")}") is none
  expect megabytes_in(each("", "4", "4G", "4B", "4gb", "4Mb", "4GiB", "4KB", "4TB", "4GB ")) is none
}
