import ./route { Place }
import ./samples { at_most, closed, closed_for_good, eight_hours, landing, may, mooring, only_leg }

fn first_for(place: Place, departure: Str) -> Minute {
  first_arrival(only_leg([place]).to, eight_hours, may("01 12:00"), may(departure))
}

test "a barge may come to a free mooring as early as it likes" {
  expect first_for(mooring("Quay"), "30 12:00") == may("01 12:00")
}

test "where nights are barred, a barge comes on the day that it leaves" {
  expect first_for(landing("Landing"), each("03 06:00", "03 22:00")) == may("03 06:00")
}

test "a stay may be exactly the longest, nights included" {
  expect first_for(at_most(1440, mooring("Quay")), "04 09:00") == may("03 09:00")
}

test "a barge may leave as a closure starts, sail past during it and arrive as it ends" {
  quay = closed(mooring("Quay"), may("03 10:00"), may("03 14:00"))
  expect first_for(quay, "03 10:00") == may("01 12:00")
  expect first_for(quay, "03 10:01") == may("03 10:01")
  expect first_for(quay, each("03 14:00", "04 09:00")) == may("03 14:00")
}

test "a barge can only sail past a mooring that has closed for good" {
  quay = closed_for_good(mooring("Quay"), may("03 10:00"))
  expect first_for(quay, "03 10:00") == may("01 12:00")
  expect first_for(quay, "03 10:01") == may("03 10:01")
}

test "the strictest limit decides" {
  quay = closed(at_most(120, landing("Landing")), may("03 10:00"), may("03 11:00"))
  expect first_for(quay, "03 07:00") == may("03 06:00")
  expect first_for(quay, "03 09:00") == may("03 07:00")
  expect first_for(quay, "03 12:00") == may("03 11:00")
}

test "a barge has to leave before the first limit that its stay would break" {
  (place, last) = each(
    (mooring("Quay"), "30 12:00"),
    (landing("Landing"), "04 05:59"),
    (at_most(120, landing("Landing")), "03 11:00"),
    (closed(mooring("Quay"), may("03 08:00"), may("03 09:00")), "30 12:00"),
    (closed(mooring("Quay"), may("03 08:00"), may("03 09:01")), "03 09:00"),
    (closed(mooring("Quay"), may("03 10:00"), may("03 10:01")), "03 10:00"),
    (closed_for_good(mooring("Quay"), may("01 00:00")), "03 09:00"),
  )
  expect last_departure(only_leg([place]).to, eight_hours, may("03 09:00"), may("30 12:00"))
    == may(last)
}
