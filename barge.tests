import sim
import tasks
import ./src/samples { eight_hours, landing, lock, reach, through }

const canal: Str = embed "examples/canal.json"

fn at(time: Str) -> Minute { parse_time("2027-05-03 {time}") else panic("that's a time") }

test "a route is read and planned" {
  planned = plan(parse_route(canal), 38.5, eight_hours, at("07:00"))
  expect format_time(planned.soonest.arrival) == "2027-05-04 11:15"
  expect planned.latest.departure == at("12:35")
}

test "a caller can tell why there's no voyage" {
  waterway = parse_route(canal)
  expect plan(waterway, 61, eight_hours, at("07:00")) fails MooringTooShort {
    mooring: Mooring { name: "Town Quay", .. },
  }

  expect plan(waterway, 38.5, Crew { daily_limit: 309 }, at("07:00")) fails Impassable {
    leg: Leg { from: Mooring { name: "Mill Wharf", .. }, .. },
  }
}

test "a leg's windows are listed" {
  leg = parse_route(canal).legs(38.5)[1]
  expect departure_windows(leg, eight_hours, Span { from: at("07:00"), until: at("12:00") })
    == [Span { from: at("09:45"), until: at("09:56") }]
}

test "a crew's day is at most 18 hours" {
  expect CrewDay.of(Period { start: 0, minutes: 18 * 60 }) is not none
  expect CrewDay.of(Period { start: 0, minutes: each(18 * 60 + 1, 24 * 60) }) is none
}

test "a caller can give the minutes worked, and find the place that's closed for good" {
  waterway = parse_route(canal.replace(`, "until": "2027-05-04T08:00"`, ""))
  leg = waterway.legs(38.5)[2]
  last_leg = Route { ..waterway, from: leg.from, via: waterway.via.last_items(3) }
  expect plan(last_leg, 38.5, eight_hours, at("14:55")).soonest.arrival == at("18:10")

  tired = Crew { daily_limit: 480, worked: Worked { minutes: 360, as_of: at("14:55") } }
  expect plan(last_leg, 38.5, tired, at("14:55")) fails Impassable { leg }
  expect closed_places_to_blame(leg, tired).map(place => place.name) == ["Deep Cutting"]
}

test "a caller can give a mooring limits, and tell when they bar the voyage" {
  var waterway = parse_route(canal)
  waterway.via[9] = :mooring(Mooring { name: "Grain Basin", max_length: 80, overnight: false })
  legs = waterway.legs(38.5)
  expect plan(waterway, 38.5, eight_hours, at("07:00")) fails MooringLimits { stretch }
    and stretch == legs[1..]

  morning = Span { from: at("07:00"), until: at("12:00") }
  expect route_windows(legs, eight_hours, morning) == [[morning], [], [morning]]
  expect route_windows(legs, Crew { daily_limit: 505 }, morning)[1]
    == [Span { from: at("09:45"), until: at("09:56") }]
}

test "a caller can plan again from part of the way along" {
  waterway = parse_route(canal)
  ahead = waterway.starting_at("Mill Wharf")
  expect plan(ahead, 38.5, eight_hours, at("10:30")).soonest.departure == at("13:15")
  expect route_windows(ahead.legs(38.5), eight_hours, Span {
    from: at("09:50"),
    until: at("10:00"),
  })
    == [
      [Span { from: at("09:50"), until: at("09:56") }],
      [Span { from: at("09:50"), until: at("10:00") }],
    ]
  expect waterway.starting_at("Mill Lock") fails BadStart.unknown("Mill Lock")
}

test "a caller is only offered the windows that the barge may wait for" {
  var leg = parse_route(canal).legs(38.5)[0]
  leg.from.max_stay = 90
  morning = Span { from: at("07:00"), until: at("12:00") }
  allowed = Span { from: at("07:00"), until: at("08:31") }
  expect route_windows([leg], eight_hours, morning) == [[allowed]]
  expect departure_windows(leg, eight_hours, morning) == [allowed]
}

test "a caller may ask for the windows to a mooring whose closure is over" {
  var leg = copy parse_route(canal).legs(38.5)[0]
  leg.to.closures = [Span { from: at("06:00"), until: at("07:00") }]
  morning = Span { from: at("07:00"), until: at("12:00") }
  expect departure_windows(leg, eight_hours, morning) == [morning]
}

fn panics(list: concurrent fn() -> List<Span>) -> Bool {
  _ = tasks.isolated(list) catch report { return report.reason is :panic }
  false
}

test "legs that end at a limited mooring are refused, as a list or alone" {
  legs = through([reach(60), landing("W"), lock(20, ["09:00-17:00"])]).legs(38)
  day = Span { from: at("07:00"), until: at("23:00") }
  expect route_windows(legs, eight_hours, day)[0]
    == [Span { from: at("07:00"), until: at("15:41") }]
  expect route_windows([], eight_hours, day) == []

  sim.allow_panics(2)
  expect panics(() => departure_windows(legs[0], eight_hours, day))
  expect panics(() => route_windows(legs[..1], eight_hours, day)[0])
}
