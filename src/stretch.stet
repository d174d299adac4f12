// Finds the soonest way through a stretch, whose moorings may not let the barge wait.
import ./clock { Minute, Span, minutes_per_day }
import ./crew { Crew }
import ./departures { next_departure }
import ./route { Leg }
import ./stays

// The barge has lain at a mooring `since` then, and its voyage has taken `worked` minutes of that
// sailing day's limit.
pub data Moored { since: Minute, worked: Int = 0 }

fn Moored.worked_on(self, crew: Crew, day: Int) -> Int {
  if crew.day_number(@since) == day { @worked } else { 0 }
}

// Returns the first departure from `from` on that's safe and keeps the crew within its limit.
pub fn Moored.first_chance(self, leg: Leg, crew: Crew, from: Minute) -> Minute? {
  soonest = try next_departure(leg, crew, from)
  day = crew.day_number(soonest)
  if @worked_on(crew, day) + leg.minutes() <= crew.limit_on(day) { return soonest }
  next_departure(leg, crew, crew.next_morning(soonest))
}

pub fn Moored.after(self, leg: Leg, crew: Crew, departure: Minute) -> Moored {
  minutes = leg.minutes()
  Moored {
    since: departure + minutes,
    worked: @worked_on(crew, crew.day_number(departure)) + minutes,
  }
}

// Puts off each of `departures` by as little as gets the barge through the legs within the limits
// of the moorings between them. Returns how it ends up, or none if there's no way through.
pub fn hold_back(legs: [Leg], crew: Crew, start: Moored, edit departures: [Minute]) -> Moored? {
  calm = calm_from(legs, crew, start.since)

  // Trying short runs of legs first finds a few that can never be sailed together, without dragging
  // all the legs before them through each day that's tried.
  var depth = 1
  loop {
    swept = try sweep(legs, crew, start, calm, depth, edit departures)
    if swept.keeps_limits { return swept.end }
    depth *= 4
  }
}

data Sweep { end: Moored, keeps_limits: Bool }

// Sails each leg at its first chance. Where that makes a stay that isn't allowed, it goes back and
// puts off the leg before, but never goes back more than `depth` legs from the furthest.
fn sweep(
  legs: [Leg],
  crew: Crew,
  start: Moored,
  calm: Minute,
  depth: Int,
  edit departures: [Minute],
) -> Sweep? {
  var moored = List.filled(legs.size + 1, start), index = 0, furthest = 0, keeps_limits = true
  while index < legs.size {
    barge = moored[index]
    departure = try barge.first_chance(legs[index], crew, max(barge.since, departures[index]))
    if departure >= calm + (index + 1) * longest_leg { return none }
    departures[index] = departure
    furthest = max(furthest, index)

    if index > 0 {
      arrival = stays.first_arrival(legs[index - 1].to, crew, barge.since, departure)
      if arrival > barge.since and furthest - index < depth {
        index -= 1
        departures[index] += arrival - barge.since
        continue
      }

      if arrival > barge.since { keeps_limits = false }
    }

    moored[index + 1] = barge.after(legs[index], crew, departure)
    index += 1
  }

  Sweep { end: moored[legs.size], keeps_limits }
}

// While no dated closure is in force, each week is like the last. No leg then needs more than a
// day to get a fresh crew, a week to wait for its hours and a day to be sailed.
const longest_leg = 9 * minutes_per_day

// Returns the start of a calm, which is a time after `now` with no dated closure and no earlier
// work, long enough for all the legs. If they can be sailed at all, they can be by its end.
fn calm_from(legs: [Leg], crew: Crew, now: Minute) -> Minute {
  var closures = dated_closures(legs)
  closures.sort_by_int(closure => closure.from)

  length = legs.size * longest_leg
  calm = first_gap(closures, now + minutes_per_day, length)
  if crew.worked is some(worked)
      and calm - minutes_per_day < worked.as_of < calm + length + minutes_per_day {
    return first_gap(closures, worked.as_of + minutes_per_day, length)
  }

  calm
}

fn dated_closures(legs: [Leg]) -> List<Span> {
  var closures = List<Span>()
  for leg in legs {
    for section in leg.sections { closures.extend(section.closures) }
    closures.extend(leg.to.closures)
  }

  closures
}

// The closures are in the order in which they start.
fn first_gap(closures: [Span], from: Minute, length: Int) -> Minute {
  var start = from
  for closure in closures {
    if closure.from >= start + length { break }
    start = max(start, closure.until)
  }

  start
}
