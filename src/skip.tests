import ./samples { closed, closed_for_good, may, mooring, only_leg, reach }

test "a closure that lasts until the end is for good, and a shorter one is left out" {
  place = each(reach(10), mooring("Quay"))
  twice = closed(closed(place, may("05 00:00"), may("20 00:00")), may("03 00:00"), may("10 00:00"))
  leg = only_leg([twice])
  expect undated(leg, may("10 00:00")) == only_leg([closed_for_good(place, may("03 00:00"))])
  expect undated(leg, may("10 00:01")) == only_leg([closed_for_good(place, may("05 00:00"))])
  expect undated(leg, may("20 00:01")) == only_leg([place])
}
