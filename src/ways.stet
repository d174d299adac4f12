// Says what a way through some legs is, and takes a moored barge along one a leg at a time.
import ./clock { Minute }
import ./crew { Crew }
import ./departures { next_departure }
import ./route { Leg, duration }
import ./safety {
  has_endless_closure, is_allowed_stay, is_passable_unless_closed, is_safe_departure,
  is_within_limit, sailing_day,
}

part proofs/ways

// The barge has lain at a mooring `since` then, and its voyage has taken `worked` minutes of that
// sailing day's limit.
//
// Specs and proofs take a Moored where they speak of a barge that the code holds. Those that follow
// a barge along any way at all, such as `is_way` and `has_sailed`, take a loose `since` and
// `worked` instead, as do the helpers that they call. Their sums have no limit, and needn't fit in
// a Moored's 64 bits.
pub data Moored { since: Minute, worked: Int = 0 } where worked >= 0

// What a barge that's moored like that has worked on the day that it leaves.
pub spec fn carried(crew: Crew, since: Int, worked: Int, departure: Int) -> Int {
  if sailing_day(crew, since) == sailing_day(crew, departure) { worked } else { 0 }
}

pub spec fn may_leave(leg: Leg, crew: Crew, since: Int, worked: Int, departure: Int) -> Bool {
  work = carried(crew, since, worked, departure) + duration(leg.sections)
  since <= departure
    and is_safe_departure(leg, crew, departure)
    and is_within_limit(crew, sailing_day(crew, departure), work)
}

// The departures take such a barge safely through the legs, whatever its first mooring's limits.
pub spec fn is_way(legs: [Leg], crew: Crew, since: Int, worked: Int, departures: [Int]) -> Bool {
  if legs.size == 0 or departures.size != legs.size { return departures.size == legs.size }
  arrival = departures[0] + duration(legs[0].sections)
  work = carried(crew, since, worked, departures[0]) + duration(legs[0].sections)
  may_leave(legs[0], crew, since, worked, departures[0])
    and (legs.size == 1 or is_allowed_stay(legs[0].to, crew, arrival, departures[1]))
    and is_way(legs[1..], crew, arrival, work, departures[1..])
}

// What it has then worked on its last day.
pub spec fn worked_after(
  legs: [Leg],
  crew: Crew,
  since: Int,
  worked: Int,
  departures: [Int],
) -> Int {
  if legs.size == 0 or departures.size != legs.size { return worked }
  arrival = departures[0] + duration(legs[0].sections)
  work = carried(crew, since, worked, departures[0]) + duration(legs[0].sections)
  worked_after(legs[1..], crew, arrival, work, departures[1..])
}

// No way through the legs leaves any mooring sooner than these times.
pub spec fn is_lower_bound(legs: [Leg], crew: Crew, start: Moored, times: [Int]) -> Bool {
  times.size == legs.size and every other: List<Minute> {
    if is_way(legs, crew, start.since, start.worked, other) {
      other.size == times.size and every index, time in times { time <= other[index] }
    }
  }
}

pub spec fn has_way(legs: [Leg], crew: Crew, start: Moored) -> Bool {
  any departures: List<Minute> { is_way(legs, crew, start.since, start.worked, departures) }
}

fn Moored.worked_on(self, crew: Crew, day: Int) -> Int {
  if crew.day_number(@since) == day { @worked } else { 0 }
}

// Returns the first departure from `from` on that's safe and keeps the crew within its limit.
pub inline fn Moored.first_chance(self, leg: Leg, crew: Crew, from: Minute) -> Minute? {
  proved require @since <= from

  claim if result is some(departure) {
    from <= departure
      and may_leave(leg, crew, @since, @worked, departure)
      and every earlier in from..departure { not may_leave(leg, crew, @since, @worked, earlier) }
  }

  claim if result is none {
    every departure: Minute {
      departure < from or not may_leave(leg, crew, @since, @worked, departure)
    }
  }

  claim if result is none and is_passable_unless_closed(leg, crew) { has_endless_closure(leg) }

  soonest = try next_departure(leg, crew, from)
  day = crew.day_number(soonest)
  if @worked_on(crew, day) + leg.minutes() <= crew.limit_on(day) { return soonest }
  next_departure(leg, crew, crew.next_morning(soonest))
}

pub inline fn Moored.after(self, leg: Leg, crew: Crew, departure: Minute) -> Moored {
  claim result.since == departure + duration(leg.sections)
  claim result.worked == carried(crew, @since, @worked, departure) + duration(leg.sections)

  minutes = leg.minutes()
  Moored {
    since: departure + minutes,
    worked: @worked_on(crew, crew.day_number(departure)) + minutes,
  }
}

pub spec fn leads_to(
  legs: [Leg],
  crew: Crew,
  start: Moored,
  departures: [Int],
  end: Moored,
) -> Bool {
  departures.size == legs.size > 0
    and is_way(legs, crew, start.since, start.worked, departures)
    and end.since == departures[legs.size - 1] + duration(legs[legs.size - 1].sections)
    and end.worked == worked_after(legs, crew, start.since, start.worked, departures)
}
