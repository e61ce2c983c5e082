fn bytes_for(text: Str, stored_bytes: Size) -> Size? {
  (try Budget.read(text)).in_bytes(stored_bytes)
}

test "a size has decimal or binary units" {
  expect bytes_for("0", 5) == 0 and bytes_for("4096", 5) == 4096
  expect bytes_for("1.5MB", 5) == 1_500_000 and bytes_for("2GiB", 5) == 2 << 30
}

test "a percentage is rounded down" {
  expect bytes_for("10%", 999) == 99 and bytes_for("12.5%", 1000) == 125
  expect bytes_for("250%", 10) == 25 and bytes_for("0%", 10) == 0
}

test "anything else is refused" {
  expect Budget.read(each("", "%", "-1", "-1%", "ten", "5%%", "0.5", "9999PB")) is none
  expect bytes_for("900000000000000%", 1 << 40) is none
}
