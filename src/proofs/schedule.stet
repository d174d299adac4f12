part of schedule

// The departures are safe so far, and leave the barge moored `since` then, with that day's work.
// `Moored` says why those two are loose.
spec fn has_sailed(
  legs: [Leg],
  crew: Crew,
  ready: Int,
  departures: [Int],
  since: Int,
  worked: Int,
) -> Bool {
  is_safe_so_far(legs, crew, ready, departures)
    and ready <= since == moored_at(legs, ready, departures)
    and worked == minutes_worked(legs, crew, departures, sailing_day(crew, since))
    and every day: Int {
      day <= sailing_day(crew, since) or minutes_worked(legs, crew, departures, day) == 0
    }
}

// No barge that keeps the limits on the first `limited` legs leaves any mooring sooner.
spec fn is_ahead(legs: [Leg], crew: Crew, ready: Int, departures: [Int], limited: Int) -> Bool {
  every other: List<Minute> {
    if is_safe_so_far(legs, crew, ready, other)
        and keeps_limits(legs, crew, ready, other, limited) {
      every index in 0..min(departures.size, other.size) { departures[index] <= other[index] }
    }
  }
}

proof fn sails_one_more(
  legs: [Leg],
  crew: Crew,
  ready: Int,
  before: [Int],
  since: Int,
  worked: Int,
  departure: Int,
) {
  require has_sailed(legs, crew, ready, before, since, worked) and before.size < legs.size
  require may_leave(legs[before.size], crew, since, worked, departure) and fits_in_list([departure])

  spec minutes = duration(legs[before.size].sections)
  claim has_sailed(
    legs,
    crew,
    ready,
    before + [departure],
    departure + minutes,
    carried(crew, since, worked, departure) + minutes,
  )
}

// A way through the next legs makes a longer schedule.
proof fn way_carries_on(
  legs: [Leg],
  crew: Crew,
  ready: Int,
  before: [Int],
  since: Int,
  worked: Int,
  way: [Int],
) {
  spec end = before.size + way.size

  require has_sailed(legs, crew, ready, before, since, worked) and before.size < end <= legs.size
  require is_way(legs[before.size..end], crew, since, worked, way) and fits_in_list(way)
  decreases way.size

  claim has_sailed(
    legs,
    crew,
    ready,
    before + way,
    way[way.size - 1] + duration(legs[end - 1].sections),
    worked_after(legs[before.size..end], crew, since, worked, way),
  )
  claim every index in 1..way.size {
    leg = legs[before.size + index - 1]
    safety.is_allowed_stay(leg.to, crew, way[index - 1] + duration(leg.sections), way[index])
  }

  minutes = duration(legs[before.size].sections)
  if way.size > 1 {
    way_carries_on(
      legs,
      crew,
      ready,
      before + [way[0]],
      way[0] + minutes,
      carried(crew, since, worked, way[0]) + minutes,
      way[1..],
    )
  }
}

// A barge that has been ahead so far is there when the other starts the next leg, and is no more
// tired.
proof fn ahead_is_ready(
  legs: [Leg],
  crew: Crew,
  ready: Int,
  ahead: [Int],
  since: Int,
  worked: Int,
  other: [Int],
) {
  require has_sailed(legs, crew, ready, ahead, since, worked)
  require is_safe_so_far(legs, crew, ready, other)
    and ahead.size < other.size
    and fits_in_list(other)
  require every index in 0..ahead.size { ahead[index] <= other[index] }

  claim is_ready_for(legs, crew, since, worked, other, ahead.size)

  next = ahead.size
  departures_rise(legs, crew, ready, other, next)
  ahead_has_worked_less(legs, crew, ahead, other[..next], sailing_day(crew, other[next]))
}

spec fn is_ready_for(
  legs: [Leg],
  crew: Crew,
  since: Int,
  worked: Int,
  other: [Int],
  next: Int,
) -> Bool {
  0 <= next < other.size
    and since <= other[next]
    and carried(crew, since, worked, other[next])
      <= minutes_worked(legs, crew, other[..next], sailing_day(crew, other[next]))
}

proof fn ready_may_follow(
  legs: [Leg],
  crew: Crew,
  ready: Int,
  since: Int,
  worked: Int,
  other: [Int],
  next: Int,
) {
  require is_safe_so_far(legs, crew, ready, other) and fits_in_list(other)
  require is_ready_for(legs, crew, since, worked, other, next)

  spec day = sailing_day(crew, other[next])
  spec minutes = duration(legs[next].sections)
  claim may_leave(legs[next], crew, since, worked, other[next])
  claim if next + 1 < other.size {
    is_ready_for(
      legs,
      crew,
      other[next] + minutes,
      carried(crew, since, worked, other[next]) + minutes,
      other,
      next + 1,
    )
  }

  // What the other has worked by the end of this leg is only part of its whole day.
  work_adds_up(legs, crew, other, next + 1, day)

  // Naming this saves the prover a long search.
  prove minutes_worked(legs, crew, other[..next + 1], day)
    == minutes_worked(legs, crew, other[..next], day) + minutes

  // The other schedule keeps to the limit on that day, so the one ahead has room for this leg.
  prove is_within_limit(crew, day, minutes_worked(legs, crew, other, day))
}

proof fn ready_has_way(
  legs: [Leg],
  crew: Crew,
  ready: Int,
  since: Int,
  worked: Int,
  other: [Int],
  next: Int,
  end: Int,
) {
  require is_safe_so_far(legs, crew, ready, other) and keeps_limits(legs, crew, ready, other, end)
  require is_ready_for(legs, crew, since, worked, other, next)
    and next < end
    and fits_in_list(other)
  decreases end - next

  claim is_way(legs[next..end], crew, since, worked, other[next..end])

  minutes = duration(legs[next].sections)
  ready_may_follow(legs, crew, ready, since, worked, other, next)
  if next + 1 < end {
    ready_has_way(
      legs,
      crew,
      ready,
      other[next] + minutes,
      carried(crew, since, worked, other[next]) + minutes,
      other,
      next + 1,
      end,
    )
  }
}

// For a barge that may wait for its first departure, a way is the same as a safe schedule.
pub proof fn way_is_schedule(legs: [Leg], crew: Crew, ready: Int, departures: [Int]) {
  require legs.size > 0 and fits_in_list(departures)
  require departures.size > 0 and safety.is_allowed_stay(legs[0].from, crew, ready, departures[0])

  claim is_way(legs, crew, ready, 0, departures) == is_safe_schedule(legs, crew, ready, departures)

  if is_way(legs, crew, ready, 0, departures) {
    way_carries_on(legs, crew, ready, [], ready, 0, departures)
  } else if is_safe_schedule(legs, crew, ready, departures) {
    ready_has_way(legs, crew, ready, ready, 0, departures, 0, legs.size)
  }
}

proof fn ahead_may_follow(
  legs: [Leg],
  crew: Crew,
  ready: Int,
  ahead: [Int],
  limited: Int,
  barge: Moored,
) {
  require has_sailed(legs, crew, ready, ahead, barge.since, barge.worked)
    and is_ahead(legs, crew, ready, ahead, limited)

  claim every other: List<Minute> {
    if is_safe_so_far(legs, crew, ready, other)
        and keeps_limits(legs, crew, ready, other, limited)
        and ahead.size < other.size {
      may_leave(legs[ahead.size], crew, barge.since, barge.worked, other[ahead.size])
    }
  } by {
    ahead_is_ready(legs, crew, ready, ahead, barge.since, barge.worked, other)
    ready_may_follow(legs, crew, ready, barge.since, barge.worked, other, ahead.size)
  }
}

proof fn first_chance_stays_ahead(
  legs: [Leg],
  crew: Crew,
  ready: Int,
  ahead: [Int],
  limited: Int,
  barge: Moored,
  departure: Int,
) {
  require has_sailed(legs, crew, ready, ahead, barge.since, barge.worked)
    and is_ahead(legs, crew, ready, ahead, limited)
  require ahead.size < legs.size and every earlier in barge.since..departure {
    not may_leave(legs[ahead.size], crew, barge.since, barge.worked, earlier)
  }

  claim is_ahead(legs, crew, ready, ahead + [departure], limited)

  ahead_may_follow(legs, crew, ready, ahead, limited, barge)
}

// If a barge that's ahead of every other can't sail the next leg, no barge can.
proof fn ahead_gets_furthest(
  legs: [Leg],
  crew: Crew,
  ready: Int,
  ahead: [Int],
  limited: Int,
  barge: Moored,
) {
  require has_sailed(legs, crew, ready, ahead, barge.since, barge.worked)
    and is_ahead(legs, crew, ready, ahead, limited)
  require ahead.size < legs.size and every departure: Minute {
    not may_leave(legs[ahead.size], crew, barge.since, barge.worked, departure)
  }

  claim not can_sail(legs, crew, ready, ahead.size + 1, limited)

  ahead_may_follow(legs, crew, ready, ahead, limited, barge)
}

// The departures are ahead of all others, and got the barge to `start` before the leg at `first`.
spec fn is_lifted(
  legs: [Leg],
  crew: Crew,
  ready: Int,
  lifted: [Int],
  first: Int,
  start: Moored,
) -> Bool {
  0 <= first < lifted.size <= legs.size
    and fits_in_list(lifted)
    and has_sailed(legs, crew, ready, lifted[..first], start.since, start.worked)
    and keeps_limits(legs, crew, ready, lifted, first)
    and is_ahead(legs, crew, ready, lifted, first)
}

proof fn lifted_is_lower_bound(
  legs: [Leg],
  crew: Crew,
  ready: Int,
  lifted: [Int],
  first: Int,
  start: Moored,
) {
  require is_lifted(legs, crew, ready, lifted, first, start)

  claim is_lower_bound(legs[first..lifted.size], crew, start, lifted[first..])

  prove every way: List<Minute> {
    if is_way(legs[first..lifted.size], crew, start.since, start.worked, way) {
      way.size == lifted.size - first and every index, time in way { lifted[first + index] <= time }
    }
  } by {
    way_carries_on(legs, crew, ready, lifted[..first], start.since, start.worked, way)
  }
}

// A barge that gets through the stretch within its limits shows a way for the one ahead.
proof fn other_shows_way(
  legs: [Leg],
  crew: Crew,
  ready: Int,
  lifted: [Int],
  first: Int,
  start: Moored,
  other: [Minute],
) {
  require is_lifted(legs, crew, ready, lifted, first, start) and fits_in_list(other)
  require is_safe_so_far(legs, crew, ready, other)
    and keeps_limits(legs, crew, ready, other, lifted.size)

  claim every index in 0..first { lifted[index] <= other[index] }
  claim is_way(legs[first..lifted.size], crew, start.since, start.worked, other[first..lifted.size])
  claim has_way(legs[first..lifted.size], crew, start)

  ahead_is_ready(legs, crew, ready, lifted[..first], start.since, start.worked, other)
  ready_has_way(legs, crew, ready, start.since, start.worked, other, first, lifted.size)
}

proof fn no_way_is_final(
  legs: [Leg],
  crew: Crew,
  ready: Int,
  lifted: [Int],
  first: Int,
  start: Moored,
) {
  require is_lifted(legs, crew, ready, lifted, first, start)
  require not has_way(legs[first..lifted.size], crew, start)

  claim not can_sail(legs, crew, ready, lifted.size, lifted.size)

  prove every other: List<Minute> {
    if is_safe_so_far(legs, crew, ready, other)
        and keeps_limits(legs, crew, ready, other, lifted.size) {
      false
    }
  } by {
    other_shows_way(legs, crew, ready, lifted, first, start, other)
  }
}

proof fn held_back_stays_ahead(
  legs: [Leg],
  crew: Crew,
  ready: Int,
  lifted: [Int],
  first: Int,
  start: Moored,
  way: [Int],
) {
  spec end = lifted.size

  require is_lifted(legs, crew, ready, lifted, first, start)
  require is_lower_bound(legs[first..end], crew, start, way)

  claim is_ahead(legs, crew, ready, lifted[..first] + way, end)

  prove every other: List<Minute> {
    if is_safe_so_far(legs, crew, ready, other) and keeps_limits(legs, crew, ready, other, end) {
      every index in 0..end { (lifted[..first] + way)[index] <= other[index] }
    }
  } by {
    other_shows_way(legs, crew, ready, lifted, first, start, other)
  }
}

proof fn departures_rise(legs: [Leg], crew: Crew, ready: Int, departures: [Int], last: Int) {
  require is_safe_so_far(legs, crew, ready, departures), 0 <= last < departures.size

  claim every index in 0..=last { departures[index] <= departures[last] }

  if last > 0 { departures_rise(legs, crew, ready, departures, last - 1) }
}

// A leg that the barge ahead sails on `day`, the other can't sail before it, nor in time after it.
proof fn ahead_has_worked_less(legs: [Leg], crew: Crew, ahead: [Int], other: [Int], day: Int) {
  require ahead.size == other.size
  require every index in 0..ahead.size {
    ahead[index] <= other[index] and sailing_day(crew, other[index]) <= day
  }

  claim minutes_worked(legs, crew, ahead, day) <= minutes_worked(legs, crew, other, day)

  if ahead.size > 0 {
    ahead_has_worked_less(legs, crew, ahead[..ahead.size - 1], other[..other.size - 1], day)
  }
}

proof fn work_adds_up(legs: [Leg], crew: Crew, departures: [Int], count: Int, day: Int) {
  require 0 <= count <= departures.size <= legs.size

  claim minutes_worked(legs, crew, departures[..count], day)
    <= minutes_worked(legs, crew, departures, day)

  if count < departures.size {
    work_adds_up(legs, crew, departures[..departures.size - 1], count, day)
  }
}

proof fn late_start_is_late(legs: [Leg], crew: Crew, ready: Int, deadline: Int) {
  claim misses_deadline_from(legs, crew, ready, deadline + 1, deadline)

  prove every other: List<Minute> {
    if legs.size > 0 and is_safe_schedule(legs, crew, ready, other) {
      other[0] <= arrival_by(legs, other)
    }
  } by {
    departures_rise(legs, crew, ready, other, legs.size - 1)
  }
}

pub proof fn start_only_matters_first(
  legs: [Leg],
  crew: Crew,
  ready: Int,
  other_ready: Int,
  departures: [Int],
) {
  require legs.size > 0 and is_safe_schedule(legs, crew, ready, departures)

  claim ready <= departures[0]
  claim if other_ready <= departures[0]
      and safety.is_allowed_stay(legs[0].from, crew, other_ready, departures[0]) {
    is_safe_schedule(legs, crew, other_ready, departures)
  }
}
