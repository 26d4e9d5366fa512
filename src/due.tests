expect parse("36h") == 129_600 and parse("90m") == 5400 and parse("1h30m5s") == 5405
expect parse("1s") == 1 and parse("1000000h") == 3_600_000_000 and parse("0h00m01s") == 1

test "a time is the sum of its parts" (hours: u16?, minutes: u16?, seconds: u16?) {
  text = (hours.map(n => "{n}h") else "")
    + (minutes.map(n => "{n}m") else "")
    + (seconds.map(n => "{n}s") else "")
  total = Int(hours else 0) * 3600 + Int(minutes else 0) * 60 + Int(seconds else 0)
  expect parse(text) == Due.of(total)
}

test "a time has whole hours, minutes and seconds, in that order" {
  expect parse(each("", "90", "h", "1hm", "1h30", "30m1h", "5s1m", "1h1h", "1m1m", "1s1s")) is none
  expect parse(each("1.5h", "+1h", "-1h", "1h-1m", "1H", "1d", "5ms", "1hr", "1_0s")) is none
}

test "a time that's out of range is refused" {
  expect parse(each("0s", "0h0m0s", "1000000h1s", "60000001m", "3600000001s")) is none
  expect parse(each("9223372036854775807", "99999999999999999999") + each("h", "m", "s")) is none
}
