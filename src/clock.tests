expect epoch.weekday() == 1
expect parse("2001-01-01 00:00") == 0
expect parse("2001-01-02T08:30") == 1440 + 510
expect parse("2000-12-31 23:59") == -1
expect format(-1) == "2000-12-31 23:59"

test "what isn't a time to the minute is refused" {
  expect parse(
    each(
      "",
      "2027-05-03",
      "2027-02-29 08:00",
      "2027-05-03 24:00",
      "2027-05-03 8:00",
      "2027-05-03 08:00:30",
      "2027-05-03T08:00Z",
    )
  ) is none
}

test "the calendar ends with the year 9999" {
  last = parse("9999-12-31 23:59") else panic("that's a time")
  expect format(last) == "9999-12-31 23:59"
  expect format(last + 1) is none
}

test "a time reads back as it was written" (minute: Minute) {
  if format(minute) is some(text) { expect parse(text) == minute }
}
