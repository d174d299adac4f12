import ./samples { may, weekly }

expect parse_period("07:00-19:30") == Period { start: 420, minutes: 750 }
expect parse_period("22:00-02:00") == Period { start: 1320, minutes: 240 }
expect parse_period("22:00-00:00") == parse_period("22:00-24:00")
expect parse_period("00:00-24:00") == Period { start: 0, minutes: 1440 }

test "days can be listed, and a range of them can run over the weekend" {
  expect weekly(["sat-mon,wed 00:00-01:00"]).map(each => each.start / 1440) == [5, 6, 0, 2]
  expect weekly(["00:00-01:00"]).size == 7
}

test "what isn't opening hours is refused" {
  expect parse(
    each(
      "",
      "mon",
      "07:00",
      "07:00-07:00",
      "24:00-02:00",
      "07:00-24:01",
      "mo 07:00-08:00",
      "mon, 07:00-08:00",
      "mon- 07:00-08:00",
    )
  ) is none
}

test "openings that touch or overlap run on, in any order" {
  hours = weekly(["12:00-14:00", "13:00-16:00", "08:00-12:00"])
  expect open_until(hours, may("03 09:00"), may("03 23:00")) == may("03 16:00")
  expect open_until(hours, may("03 09:00"), may("03 10:00")) == may("03 10:00")
  expect open_until(hours, may("03 07:59"), may("03 10:00")) == may("03 07:59")
}

test "Sunday night's opening runs into Monday" {
  hours = weekly(["sun 22:00-02:00"])
  expect open_until(hours, may("03 01:00"), may("03 09:00")) == may("03 02:00")
  expect shut_until(hours, may("03 02:00")) == may("09 22:00")
}

test "a lock that's shut for the weekend opens on Monday" {
  expect shut_until(weekly(["mon-fri 07:00-19:00"]), may("07 19:00")) == may("10 07:00")
}
