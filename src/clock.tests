expect parse("0:00") == 0 and parse("4:05") == 245 and parse("95:00") == 5700
expect parse("1:12:30") == 4350 and parse("999:59:59") == max_seconds
expect show(0) == "0:00" and show(3599) == "59:59" and show(3600) == "1:00:00"

test "what isn't a stopwatch time is refused" {
  expect parse(each("", "40", "1:5", "1:60", "1:005", ":30", "-1:00", "1:+5", "1:00:00:00")) is none
  expect parse(each("1000:00:00", "18446744073709551615:00", "99999999999999999999:00")) is none
}

test "a time reads back as it was shown" (seconds: Seconds) {
  expect parse(show(seconds)) == seconds
}
