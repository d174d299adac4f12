import ./hours
import ./model/as_library { crew_of, route_of }
import ./model/rules { World }
import ./model/worlds { each_world, each_world_from_start, with_long_closures }
import ./samples { eight_hours, lock, may, mooring, reach, through }

fn outline(voyage: Voyage) -> List<(Text, Minute, Minute, Bool)> {
  voyage.stops.map(stop => (stop.mooring.name, stop.from, stop.until, stop.is_overnight))
}

test "a voyage with a wait for a lock and a night's rest" {
  canal = through([
    reach(60),
    mooring("Quay"),
    reach(30),
    mooring("Jetty", 20),
    lock(20, ["10:00-18:00"]),
    reach(300),
    mooring("Wharf"),
    reach(200),
  ])
  planned = plan(canal, 38.5, eight_hours, may("03 07:00"))

  expect planned.soonest.departure == may("03 07:00")
  expect planned.soonest.arrival == may("04 09:20")
  expect outline(planned.soonest) == [
    ("Quay", may("03 08:00"), may("03 09:30"), false),
    ("Wharf", may("03 15:20"), may("04 06:00"), true),
  ]
  expect planned.soonest.totals == Totals { sailing: 590, locking: 20, waiting: 970 }

  expect planned.latest.departure == may("03 15:10")
  expect outline(planned.latest) == [("Wharf", may("03 22:00"), may("04 06:00"), true)]
}

test "a lock is out of reach if the only mooring near it is too short" {
  canal = through([lock(20, ["07:00-08:00"]), mooring("Jetty", 20), lock(20, ["15:00-16:00"])])
  expect plan(canal, 20, eight_hours, may("03 07:00")).soonest.arrival == may("03 15:20")
  expect plan(canal, 20.01, eight_hours, may("03 07:00")) fails schedule.Impassable { .. }
}

test "a route with nothing on it takes no time" {
  planned = plan(through([]), 40, eight_hours, may("03 07:00"))
  expect planned.latest.departure == may("03 07:00") and planned.latest.arrival == may("03 07:00")
}

test "a crew with the longest day is still at a mooring when its limit starts again" {
  crew = Crew { daily_limit: 480, day: hours.Period { start: 6 * 60, minutes: 18 * 60 } }
  expect plan(
    through([reach(400), reach(400)]),
    40,
    crew,
    may("03 17:20"),
  ) fails schedule.Impassable { .. }
  expect plan(through([reach(200), reach(200)]), 40, crew, may("03 20:40")).soonest.departure
    == may("04 06:00")

  with_mooring = through([reach(400), mooring("A"), reach(400)])
  expect plan(with_mooring, 40, crew, may("03 17:20")).soonest.arrival == may("04 12:40")
}

test "a move between moorings side by side isn't made in the night" {
  expect plan(through([]), 40, eight_hours, may("03 22:00")).soonest.arrival == may("03 22:00")
  expect plan(through([]), 40, eight_hours, may("03 22:01")).soonest.arrival == may("04 06:00")
}

test "the model can sail both voyages, stopping only where they say" (seed: u64) {
  world = each_world(seed)
  planned = plan(route_of(world), 40, crew_of(world), world.ready) catch _ { return }

  berths = world.berths()
  for voyage in [planned.soonest, planned.latest] {
    expect every minute in world.ready..voyage.departure {
      world.may_lie(world.here, minute, voyage.departure - world.ready)
    }

    var stops = copy voyage.stops, now = voyage.departure, waited = 0
    var worked = world.worked_before(now)
    for leg in 1..berths.size {
      arrival = world.run(berths[leg - 1], berths[leg], now) else panic("the model can't sail it")
      worked += arrival - now
      expect worked <= world.limit
      now = arrival

      // A mooring is named by its position.
      if stops.first()?.mooring.name != "{berths[leg]}" { continue }
      stop = stops.remove(0)
      expect stop.from == now < stop.until
      expect stop.is_overnight == world.has_morning_after(stop.from, stop.until)
      expect every minute in stop.from..stop.until {
        world.may_lie(berths[leg], minute, stop.until - stop.from)
      }

      if stop.is_overnight { worked = 0 }
      waited += stop.until - stop.from
      now = stop.until
    }

    expect stops.is_empty() and now == voyage.arrival
    expect voyage.totals.waiting == waited
    expect voyage.totals.locking
      == world.parts[world.here..].sum(part => if part is :obstacle(each) and each.kind is :lock {
        each.minutes
      } else {
        0
      })
  }
}

fn leg_times(voyage: Voyage) -> List<(Minute, Minute)> {
  var legs = List<(Minute, Minute)>(), departure = voyage.departure
  for visit in voyage.timetable {
    if visit.place is not :mooring(_) { continue }
    legs.push((departure, visit.from))
    departure = visit.until
  }

  legs
}

test "both voyages leave each mooring as soon as the model can" (seed: u64) {
  world = each_world(seed)
  planned = plan(route_of(world), 40, crew_of(world), world.ready) catch _ { return }
  expect leg_times(planned.soonest) == world.prompt_legs(world.ready)
  expect leg_times(planned.latest) == world.prompt_legs(planned.latest.departure)
}

// This knows nothing of the crew's days, and is tried on every crew that a caller can make.
test "only six hours at a mooring let the crew work past its limit" (seed: u64, any_crew: Crew) {
  world = each_world(seed)
  crew = Crew { ..any_crew, daily_limit: world.limit }
  planned = plan(route_of(world), 40, crew, world.ready) catch _ { return }
  for voyage in [planned.soonest, planned.latest] {
    var since_rest = 0
    for visit in voyage.timetable {
      minutes = visit.until - visit.from
      match visit.place {
        :section(_) => since_rest += minutes
        :mooring(_) => if minutes >= 6 * 60 { since_rest = 0 }
      }

      expect since_rest <= world.limit
    }
  }
}

// When both voyages leave each mooring, or nothing if there's no plan.
fn all_departures(world: World) -> List<Minute> {
  planned = plan(route_of(world), 40, crew_of(world), world.ready) catch _ { return [] }
  (leg_times(planned.soonest) + leg_times(planned.latest)).map(times => times.0)
}

// A search that tried each day of such a closure would run out of the test's time.
test "a closure of any length only puts off the legs that wait for it" (seed: u64, weeks: u32) {
  world = each_world_from_start(seed)
  halfway = world.ready + 20 * clock.minutes_per_week
  expect all_departures(with_long_closures(world, 40 + Int(weeks), seed))
    == all_departures(with_long_closures(world, 40, seed))
      .map(time => if time < halfway { time } else { time + Int(weeks) * clock.minutes_per_week })
}
