import ./model/as_library { crew_of, route_of, windows_of }
import ./model/worlds { each_world }
import ./samples {
  at_most, bridge, closed, closed_for_good, eight_hours, landing, lock, may, mooring, only_leg,
  reach, through,
}
import ./hours

// As a skipper would say it, with the last minute at which the barge may leave.
fn window(first: Str, last: Str) -> Span { Span { from: may(first), until: may(last) + 1 } }

test "a window ends at whichever comes first of a shut lock, a closure and the night" {
  leg = only_leg([
    closed(reach(30), may("03 10:00"), may("03 10:15")),
    lock(20, ["07:00-12:00", "13:00-23:00"]),
  ])
  expect departure_windows(leg, eight_hours, window("03 00:00", "03 23:59")) == [
    window("03 06:30", "03 09:30"),
    window("03 10:15", "03 11:10"),
    window("03 12:30", "03 21:10"),
  ]
}

test "a window may be a single minute, and is cut to the period that's asked for" {
  leg = only_leg([bridge(5, ["09:00-09:05", "10:00-11:00"])])
  expect departure_windows(leg, eight_hours, window("03 10:30", "04 10:10")) == [
    window("03 10:30", "03 10:55"),
    window("04 09:00", "04 09:00"),
    window("04 10:00", "04 10:10"),
  ]
}

test "the last window ends in time to get past a place that closes for good" {
  leg = only_leg([reach(10), closed_for_good(reach(30), may("04 10:00"))])
  expect departure_windows(leg, eight_hours, window("03 12:00", "30 00:00"))
    == [window("03 12:00", "03 21:20"), window("04 06:00", "04 09:20")]
}

test "a leg that's longer than the daily limit has no windows" {
  expect departure_windows(only_leg([reach(481)]), eight_hours, window("03 00:00", "30 00:00"))
    == []
}

test "even the shortest legs have no window in the shortest night" {
  (via, last): (List<route.Place>, Str) =
    each(([], "03 18:00"), ([reach(1)], "03 17:59"), ([reach(2)], "03 17:58"))
  crew = Crew { daily_limit: 480, day: hours.Period { start: 0, minutes: 18 * 60 } }
  expect departure_windows(only_leg(via), crew, window("03 12:00", "04 11:59"))
    == [window("03 12:00", last), window("04 00:00", "04 11:59")]
}

fn on_monday(via: List<route.Place>) -> List<List<Span>> {
  route_windows(through(via).legs(40), eight_hours, window("03 00:00", "03 23:59"))
}

test "a window doesn't strand the barge at a landing, whose limits don't count on leaving it" {
  expect on_monday([reach(120), at_most(30, landing("A")), lock(20, ["09:00-17:00"])])
    == [[window("03 06:30", "03 14:40")], [window("03 09:00", "03 16:40")]]
}

test "the later legs of a stretch count toward the limit, unless a night comes between" {
  expect on_monday([reach(300), landing("A"), reach(181)])[0] == []
  expect on_monday([reach(300), at_most(600, mooring("A")), reach(181)])[0]
    == [window("03 15:00", "03 17:00")]
}

test "a window is unbroken, even if the day's work differs within it" {
  expect on_monday([reach(60), at_most(600, mooring("A")), reach(60)])[0]
    == [window("03 06:00", "03 21:00")]
}

test "a stretch may be finished long after the period" {
  quay = at_most(525_600, mooring("A"))
  reopens = may("03 12:00") + 365 * 1440
  expect on_monday([reach(60), quay, closed(reach(60), may("01 00:00"), reopens)])
    == [[window("03 11:00", "03 21:00")], []]
}

test "a stretch that closes for good has windows until then" {
  closing = closed_for_good(reach(60), may("03 12:00"))
  expect on_monday([reach(60), landing("A"), reach(60), landing("B"), closing]).map(each => each[0])
    == [
      window("03 06:00", "03 09:00"),
      window("03 06:00", "03 10:00"),
      window("03 06:00", "03 11:00"),
    ]
}

test "a leg that can't be sailed only takes the windows of earlier legs in its own stretch" {
  listed = on_monday([reach(9), mooring("A"), reach(9), landing("B"), reach(481), landing("C")])
  expect listed.map(windows => windows.size) == [1, 0, 0, 1]
}

test "each leg's windows are the model's" (seed: u64) {
  world = each_world(seed)
  period = Span { from: world.ready, until: world.ready + 2 * 1440 }
  expect route_windows(route_of(world).legs(40), crew_of(world), period)
    == windows_of(world, days: 2)
}
