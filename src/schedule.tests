import ./hours
import ./model/as_library { crew_of, route_of }
import ./model/worlds { each_world }
import ./samples {
  at_most, closed, closed_for_good, eight_hours, landing, leaving, lock, may, mooring, reach,
  through,
}

test "a day may use the whole limit, and not a minute more" {
  exact = through([reach(300), mooring("A"), reach(180)]).legs(40)
  expect earliest(exact, eight_hours, may("03 08:00")) == [may("03 08:00"), may("03 13:00")]

  over = through([reach(300), mooring("A"), reach(181)]).legs(40)
  expect earliest(over, eight_hours, may("03 08:00")) == [may("03 08:00"), may("04 06:00")]
}

test "locking counts toward the limit, and waiting doesn't" {
  legs =
    through([reach(440), mooring("A"), lock(40, ["18:00-20:00"]), mooring("B"), reach(1)]).legs(40)
  expect earliest(legs, eight_hours, may("03 06:00"))
    == [may("03 06:00"), may("03 18:00"), may("04 06:00")]
}

test "the crew stops early if the last mooring within its limit is too short" {
  canal = through([reach(200), mooring("A"), reach(200), mooring("B", 30), reach(200)])
  expect earliest(canal.legs(40), eight_hours, may("03 06:00"))
    == [may("03 06:00"), may("04 06:00")]
}

test "midnight doesn't give a night crew a new limit" {
  crew = Crew { daily_limit: 240, day: hours.parse_period("20:00-06:00") else panic("a period") }
  legs = through([reach(240), mooring("A"), reach(60)]).legs(40)
  expect earliest(legs, crew, may("03 20:00")) == [may("03 20:00"), may("04 20:00")]
}

fn having_worked(minutes: crew.WorkedMinutes, ready: Minute) -> Crew {
  Crew { ..eight_hours, worked: crew.Worked { minutes, as_of: ready } }
}

test "minutes already worked count toward that day's limit and no other's" {
  legs = through([reach(100), mooring("A"), reach(80), mooring("B"), reach(400)]).legs(40)
  ready = may("03 12:00")
  expect earliest(legs, having_worked(300, ready), ready)
    == [ready, may("03 13:40"), may("04 06:00")]
  expect earliest(legs, having_worked(301, ready), ready)
    == [ready, may("04 06:00"), may("04 07:20")]
}

test "at night, minutes already worked change nothing" {
  ready = may(each("03 22:00", "03 23:59", "04 00:00", "04 05:59"))
  expect earliest(through([reach(480)]).legs(40), having_worked(480, ready), ready)
    == [may("04 06:00")]
}

test "work on some other day changes nothing, however far off it is" {
  crew = having_worked(480, each(Int.min_value(), may("03 05:59"), Int.max_value()))
  expect earliest(through([reach(480)]).legs(40), crew, may("03 06:00")) == [may("03 06:00")]
}

test "more than the limit is the same as exactly the limit" {
  legs = through([mooring("A"), reach(1)]).legs(40)
  ready = may("03 06:00")
  expect earliest(legs, having_worked(each(480, 481, 1440), ready), ready)
    == [ready, may("04 06:00")]
}

test "the leg that can't be sailed is named" {
  legs = through([reach(60), mooring("A"), reach(481)]).legs(40)
  expect earliest(legs, eight_hours, may("03 06:00")) fails Impassable {
    leg: Leg { from: route.Mooring { name: "A", .. }, .. },
  }
}

test "a leg that's reached too late is named, and not a later one that can never be sailed" {
  closing = closed_for_good(reach(60), may("03 08:00"))
  legs = through([reach(60), mooring("A"), closing, mooring("B"), reach(481)]).legs(40)
  (ready, leg) = each((may("03 06:00"), legs[2]), (may("03 06:01"), legs[1]))
  expect earliest(legs, eight_hours, ready) fails Impassable { leg: named } and named == leg
}

test "the day ends early, at the last mooring where a night is allowed" {
  legs = through([reach(200), mooring("A"), reach(200), landing("B"), reach(200)]).legs(40)
  expect earliest(legs, eight_hours, may("03 06:00"))
    == [may("03 06:00"), may("04 06:00"), may("04 09:20")]
}

test "the work on a stretch counts toward the limit after it" {
  legs = through([reach(200), landing("A"), reach(200), mooring("B"), reach(81)]).legs(40)
  expect earliest(legs, eight_hours, may("03 18:00"))
    == [may("04 06:00"), may("04 09:20"), may("05 06:00")]
}

test "the first stretch that its limits bar is named, and not a later leg" {
  barred: List<route.Place> = [reach(300), landing("B"), reach(300)]
  legs = through([reach(1), mooring("A")] + barred + [mooring("C"), reach(481)]).legs(40)
  expect earliest(legs, eight_hours, may("03 06:00")) fails MooringLimits { stretch: named }
    and named == legs[1..3]
}

test "a leg is named if lifting its stretch's limits wouldn't get the barge through" {
  legs = through([reach(300), landing("A"), reach(300), landing("B"), reach(481)]).legs(40)
  expect earliest(legs, eight_hours, may("03 06:00")) fails Impassable { leg } and leg == legs[2]
}

test "the limits on an earlier stretch aren't lifted" {
  closing = closed_for_good(reach(10), may("04 09:00"))
  legs = through([reach(200), landing("A"), reach(100), mooring("B"), closing]).legs(40)
  expect earliest(legs, eight_hours, may("03 18:00")) fails Impassable { leg } and leg == legs[2]
}

fn latest_start(via: List<route.Place>, ready: Minute) -> Minute {
  legs = through(via).legs(40)
  latest(legs, eight_hours, ready, earliest(legs, eight_hours, ready))[0]
}

test "with nothing to wait for, there's no later start" {
  expect latest_start([reach(60), mooring("A"), reach(60)], may("03 08:00")) == may("03 08:00")
}

test "a wait for a lock can be spent at the start instead" {
  expect latest_start([reach(60), mooring("A"), lock(20, ["wed 10:00-12:00"])], may("03 08:00"))
    == may("05 09:00")
}

test "the latest start leaves room for the crew's night" {
  expect latest_start([reach(400), mooring("A"), reach(400)], may("03 08:00")) == may("03 15:20")
}

test "the latest start gets past a place before it closes for good" {
  closing = closed_for_good(reach(60), may("03 12:00"))
  expect latest_start([closing, mooring("A"), lock(20, ["wed 10:00-12:00"])], may("03 08:00"))
    == may("03 11:00")
}

test "the latest start doesn't leave the barge at a landing for the night" {
  expect latest_start(
    [reach(300), landing("A"), reach(100), mooring("B"), lock(20, ["tue 06:00-07:00"])],
    may("03 08:00"),
  ) == may("03 15:20")
}

test "the barge may wait at a landing where it starts, but not for the night" {
  legs = leaving(landing("A"), [lock(20, ["09:00-17:00"])]).legs(40)
  expect earliest(legs, eight_hours, may("03 06:00")) == [may("03 09:00")]
  expect earliest(legs, eight_hours, may("03 16:40")) == [may("03 16:40")]

  too_late = may(each("03 16:41", "03 23:00", "04 05:59"))
  expect earliest(legs, eight_hours, too_late) fails MooringLimits { stretch: named }
    and named == legs
}

test "the stay at the start counts from when the barge is ready" {
  legs = leaving(at_most(60, mooring("A")), [lock(20, ["09:00-17:00"])]).legs(40)
  expect earliest(legs, eight_hours, may("03 08:00")) == [may("03 09:00")]
  expect earliest(legs, eight_hours, may("03 07:59")) fails MooringLimits { .. }
}

test "a barge may leave a closed mooring at once, but not wait there" {
  quay = closed(mooring("A"), may("03 08:00"), may("03 12:00"))
  legs = leaving(quay, [lock(20, ["09:00-17:00"])]).legs(40)
  expect earliest(legs, eight_hours, may("03 09:00")) == [may("03 09:00")]
  expect earliest(legs, eight_hours, may("03 08:59")) fails MooringLimits { .. }
}

test "a tired crew may move from a landing to the quay beside it" {
  ready = may("03 15:00")
  legs = leaving(landing("A"), [mooring("B"), reach(60)]).legs(40)
  expect earliest(legs, having_worked(480, ready), ready) == [ready, may("04 06:00")]
}

test "holding back for a later mooring can't break the limits at the start" {
  via: List<route.Place> = [reach(60), at_most(30, mooring("B")), lock(20, ["12:00-17:00"])]
  legs = leaving(at_most(120, mooring("A")), via).legs(40)
  expect earliest(legs, eight_hours, may("03 08:30")) == [may("03 10:30"), may("03 12:00")]
  expect earliest(legs, eight_hours, may("03 08:29")) fails MooringLimits { stretch: named }
    and named == legs
}

test "the limits at the start are blamed before a later stretch, but not before their own" {
  ready = may("03 21:30")
  later = leaving(landing("A"), [reach(60), mooring("B"), reach(481)]).legs(40)
  expect earliest(later, eight_hours, ready) fails MooringLimits { stretch: named }
    and named == later[..1]

  own = leaving(landing("A"), [reach(60), landing("B"), reach(481)]).legs(40)
  expect earliest(own, eight_hours, ready) fails Impassable { leg } and leg == own[1]
}

test "the latest start keeps the limits of the mooring where the barge is" {
  (start, last) = each(
    (mooring("A"), "05 09:00"),
    (landing("A"), "03 21:00"),
    (at_most(90, mooring("A")), "03 09:30"),
    (at_most(1260, mooring("A")), "03 21:00"),
    (closed(mooring("A"), may("04 12:00"), may("04 12:01")), "04 12:00"),
    (closed_for_good(mooring("A"), may("01 00:00")), "03 08:00"),
  )
  legs = leaving(start, [reach(60), mooring("B"), lock(20, ["wed 10:00-12:00"])]).legs(40)
  ready = may("03 08:00")
  expect latest(legs, eight_hours, ready, earliest(legs, eight_hours, ready))[0] == may(last)
}

test "the earliest arrival and the latest start are the model's" (seed: u64) {
  world = each_world(seed)
  legs = route_of(world).legs(40)
  soonest = earliest(legs, crew_of(world), world.ready) catch _ {
    expect world.first_arrival(world.ready, Int.max_value()) is none
    return
  }

  arrives = arrival(legs, soonest)
  expect world.first_arrival(world.ready, arrives) == arrives

  start = latest(legs, crew_of(world), world.ready, soonest)[0]
  expect world.first_arrival(start, arrives) == arrives
  expect world.first_arrival(start + 1, arrives) is none
}
