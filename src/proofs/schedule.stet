part of schedule

// After the departures in `before`, the next leg could safely start at `departure`.
spec fn may_follow(legs: [Leg], crew: Crew, before: [Int], departure: Int) -> Bool {
  day = sailing_day(crew, departure)
  before.size < legs.size
    and is_safe_departure(legs[before.size], crew, departure)
    and is_within_limit(
      crew,
      day,
      minutes_worked(legs, crew, before, day) + duration(legs[before.size].sections),
    )
}

spec fn is_first_chance(
  legs: [Leg],
  crew: Crew,
  ready: Int,
  before: [Int],
  departure: Int,
) -> Bool {
  moored_at(legs, ready, before) <= departure
    and may_follow(legs, crew, before, departure)
    and every earlier in moored_at(legs, ready, before)..departure {
      not may_follow(legs, crew, before, earlier)
    }
}

spec fn is_prompt(legs: [Leg], crew: Crew, ready: Int, departures: [Int]) -> Bool {
  every index, departure in departures {
    is_first_chance(legs, crew, ready, departures[..index], departure)
  }
}

proof fn prompt_stays_ahead(
  legs: [Leg],
  crew: Crew,
  ready: Int,
  prompt: [Minute],
  other: [Minute],
  count: Int,
) {
  require prompt.size <= legs.size and is_prompt(legs, crew, ready, prompt)
  require is_safe_so_far(legs, crew, ready, other), 0 <= count <= min(prompt.size, other.size)

  claim every index in 0..count { prompt[index] <= other[index] }

  if count > 0 {
    prompt_stays_ahead(legs, crew, ready, prompt, other, count - 1)
    ahead_may_follow(legs, crew, ready, prompt[..count - 1], other)
  }
}

// A barge that has been ahead so far could start the next leg when the other does.
proof fn ahead_may_follow(legs: [Leg], crew: Crew, ready: Int, ahead: [Int], other: [Int]) {
  require is_safe_so_far(legs, crew, ready, other) and ahead.size < other.size
  require every index in 0..ahead.size { ahead[index] <= other[index] }

  claim moored_at(legs, ready, ahead) <= other[ahead.size]
  claim may_follow(legs, crew, ahead, other[ahead.size])

  next = ahead.size
  day = sailing_day(crew, other[next])
  departures_rise(legs, crew, ready, other, next)
  ahead_has_worked_less(legs, crew, ahead, other[..next], day)

  // What the other has worked by the end of this leg is only part of its whole day.
  work_adds_up(legs, crew, other, next + 1, day)

  // Naming this saves the prover a long search.
  prove minutes_worked(legs, crew, other[..next + 1], day)
    == minutes_worked(legs, crew, other[..next], day) + duration(legs[next].sections)

  // The other schedule keeps to the limit on that day, so the one ahead has room for this leg.
  prove is_within_limit(crew, day, minutes_worked(legs, crew, other, day))
}

// If a barge that took every first chance can't sail the next leg, no barge can.
proof fn prompt_gets_furthest(legs: [Leg], crew: Crew, ready: Int, prompt: [Minute]) {
  require prompt.size < legs.size and is_prompt(legs, crew, ready, prompt)
  require every departure: Minute {
    departure < moored_at(legs, ready, prompt) or not may_follow(legs, crew, prompt, departure)
  }

  claim every other: List<Minute> {
    if is_safe_so_far(legs, crew, ready, other) { other.size <= prompt.size }
  } by {
    if other.size > prompt.size {
      prompt_stays_ahead(legs, crew, ready, prompt, other, prompt.size)
      ahead_may_follow(legs, crew, ready, prompt, other)
    }
  }
}

proof fn departures_rise(legs: [Leg], crew: Crew, ready: Int, departures: [Int], last: Int) {
  require is_safe_so_far(legs, crew, ready, departures), 0 <= last < departures.size

  claim every index in 0..=last { departures[index] <= departures[last] }

  if last > 0 { departures_rise(legs, crew, ready, departures, last - 1) }
}

// A leg that the barge ahead sails on `day`, the other can't sail before it, nor in time after it.
proof fn ahead_has_worked_less(legs: [Leg], crew: Crew, ahead: [Int], other: [Int], day: Int) {
  require ahead.size == other.size
  require every index in 0..ahead.size {
    ahead[index] <= other[index] and sailing_day(crew, other[index]) <= day
  }

  claim minutes_worked(legs, crew, ahead, day) <= minutes_worked(legs, crew, other, day)

  if ahead.size > 0 {
    ahead_has_worked_less(legs, crew, ahead[..ahead.size - 1], other[..other.size - 1], day)
  }
}

proof fn work_adds_up(legs: [Leg], crew: Crew, departures: [Int], count: Int, day: Int) {
  require 0 <= count <= departures.size <= legs.size

  claim minutes_worked(legs, crew, departures[..count], day)
    <= minutes_worked(legs, crew, departures, day)

  if count < departures.size {
    work_adds_up(legs, crew, departures[..departures.size - 1], count, day)
  }
}

proof fn late_start_is_late(legs: [Leg], crew: Crew, ready: Int, deadline: Int) {
  claim misses_deadline_from(legs, crew, ready, deadline + 1, deadline)

  prove every other: List<Minute> {
    if legs.size > 0 and is_safe_schedule(legs, crew, ready, other) {
      other[0] <= arrival_by(legs, other)
    }
  } by {
    departures_rise(legs, crew, ready, other, legs.size - 1)
  }
}

pub proof fn start_only_matters_first(
  legs: [Leg],
  crew: Crew,
  ready: Int,
  other_ready: Int,
  departures: [Int],
) {
  require legs.size > 0 and is_safe_schedule(legs, crew, ready, departures)

  claim ready <= departures[0]
  claim if other_ready <= departures[0] { is_safe_schedule(legs, crew, other_ready, departures) }
}

proof fn ahead_from_own_start(legs: [Leg], crew: Crew, ready: Int, departures: [Int]) {
  require legs.size > 0 and is_safe_schedule(legs, crew, ready, departures)

  claim if is_never_behind(legs, crew, ready, departures) {
    is_never_behind(legs, crew, departures[0], departures)
  }
}
