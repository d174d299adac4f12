import ./crew { Worked }
import ./route { Place }
import ./samples {
  at_most, bridge, closed, closed_for_good, eight_hours, landing, lock, may, mooring, reach,
  through,
}

fn way_through(via: List<Place>, ready: Str, crew: Crew = eight_hours) -> List<Minute>? {
  legs = through(via).legs(40)
  var departures = List.filled(legs.size, may(ready))
  _ = try hold_back(legs, crew, Moored { since: may(ready) }, edit departures)
  departures
}

test "a barge doesn't set out for a landing that it couldn't leave that day" {
  via: List<Place> = [reach(120), landing("A"), lock(20, ["09:00-17:00"])]
  expect way_through(via, "03 14:40") == [may("03 14:40"), may("03 16:40")]
  expect way_through(via, "03 14:41") == [may("04 06:00"), may("04 09:00")]
}

test "the legs between two landings have to fit in one day's limit" {
  expect way_through([reach(300), landing("A"), reach(180)], "03 06:00")
    == [may("03 06:00"), may("03 11:00")]
  expect way_through([reach(300), landing("A"), reach(181)], "03 06:00") is none
}

test "a barge holds back several moorings and days ahead" {
  quay = at_most(1440, mooring("Quay"))
  via: List<Place> = [
    reach(60),
    quay,
    reach(60),
    quay,
    reach(60),
    quay,
    lock(20, ["sun 12:00-13:00"]),
  ]
  expect way_through(via, "03 06:00")
    == [may("06 09:00"), may("07 10:00"), may("08 11:00"), may("09 12:00")]
}

test "a barge moves on to the next mooring rather than overstay" {
  quay = at_most(60, mooring("Quay"))
  via: List<Place> = [bridge(5, ["10:00-10:05"]), quay, quay, bridge(5, ["12:05-12:10"])]
  expect way_through(via, "03 06:00") == [may("03 10:00"), may("03 11:05"), may("03 12:05")]
  expect way_through([via[0], quay, via[3]], "03 06:00") is none
}

// The barge has to wait between these bridges.
fn two_bridges(between: Place) -> List<Place> {
  [bridge(5, ["mon 10:00-10:05"]), between, bridge(5, ["mon 13:00-13:05"])]
}

test "a mooring's closure of many years is waited out" {
  years = 52_000 * clock.minutes_per_week
  via = two_bridges(closed(mooring("Quay"), may("01 00:00"), may("03 00:00") + years))
  expect way_through(via, "03 06:00") == [may("03 10:00") + years, may("03 13:00") + years]
}

test "closures that each spoil one week are all waited out" {
  var quay = mooring("Quay")
  for week in reverse 0..20 {
    noon = may("03 12:00") + week * clock.minutes_per_week
    quay = closed(quay, noon, noon + 1)
  }

  expect way_through(two_bridges(quay), "03 06:00")?.first()
    == may("03 10:00") + 20 * clock.minutes_per_week
}

test "a mooring that's needed has to be left before it closes for good" {
  expect way_through(two_bridges(closed_for_good(mooring("Quay"), may("03 13:00"))), "03 06:00")
    == [may("03 10:00"), may("03 13:00")]
  expect way_through(two_bridges(closed_for_good(mooring("Quay"), may("03 12:59"))), "03 06:00")
    is none
}

test "a closure in the far future doesn't prolong a search that can't succeed" {
  far_off = Int.max_value() - 1
  quay = closed(at_most(10, mooring("Quay")), far_off, far_off + 1)
  expect way_through(two_bridges(quay), "03 06:00") is none
}

test "work on the one day that suits puts the barge off by a week, and on no other day" {
  (as_of, departure) = each(
    (may("10 06:00"), may("17 10:00")),
    (Int.min_value(), may("10 10:00")),
    (Int.max_value(), may("10 10:00")),
  )
  crew = Crew { ..eight_hours, worked: Worked { minutes: 471, as_of } }
  expect way_through(two_bridges(landing("A")), "03 11:00", crew)?.first() == departure
}

test "a week between two long closures isn't skipped" {
  gap = may("03 00:00") + 52_000 * clock.minutes_per_week
  quay = closed(closed(mooring("Quay"), may("01 00:00"), gap + 605), gap + 780, 2 * gap)
  expect way_through(two_bridges(quay), "03 06:00") == [gap + 600, gap + 780]
}

test "a long closure is skipped even if a fresh crew would have been past before it" {
  reopens = may("03 00:00") + 52_000_000 * clock.minutes_per_week
  quay = closed(mooring("Quay"), may("04 00:00"), reopens)
  long_stay = closed(mooring("Wharf"), 2 * reopens, 2 * reopens + 1)
  via: List<Place> = [reach(460), long_stay, reach(10), long_stay, reach(1), landing("A")]
  bridges: List<Place> = [bridge(5, ["mon 18:00-18:05"]), quay, bridge(5, ["mon 21:00-21:05"])]
  expect way_through(via + bridges, "03 06:00")?.last() == reopens + 21 * 60
}
