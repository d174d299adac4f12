// Proves that holding back loses no way through a stretch, and that the search may give up when it
// does.
part of stretch

// A way still works for a barge that's there in time, and has no more of that day's work behind it.
pub proof fn way_suits_barge_ahead(
  legs: [Leg],
  crew: Crew,
  since: Int,
  worked: Int,
  departures: [Int],
  ahead_since: Int,
  ahead_worked: Int,
) {
  require is_way(legs, crew, since, worked, departures)
  require departures.size == 0
    or (ahead_since <= departures[0]
      and carried(crew, ahead_since, ahead_worked, departures[0])
        <= carried(crew, since, worked, departures[0]))

  claim is_way(legs, crew, ahead_since, ahead_worked, departures)

  if legs.size > 0 {
    minutes = duration(legs[0].sections)
    way_suits_barge_ahead(
      legs[1..],
      crew,
      departures[0] + minutes,
      carried(crew, since, worked, departures[0]) + minutes,
      departures[1..],
      departures[0] + minutes,
      carried(crew, ahead_since, ahead_worked, departures[0]) + minutes,
    )
  }
}

spec fn is_move(leg: Leg, crew: Crew, from: Moored, departure: Int, to: Moored) -> Bool {
  may_leave(leg, crew, from.since, from.worked, departure)
    and to.since == departure + duration(leg.sections)
    and to.worked == carried(crew, from.since, from.worked, departure) + duration(leg.sections)
}

// The first `count` departures take the barge from each of `moored` to the next.
spec fn is_trail(legs: [Leg], crew: Crew, moored: [Moored], departures: [Int], count: Int) -> Bool {
  0 <= count <= legs.size == departures.size
    and moored.size == legs.size + 1
    and every index in 0..count {
      is_move(legs[index], crew, moored[index], departures[index], moored[index + 1])
    }
}

spec fn has_allowed_stays(
  legs: [Leg],
  crew: Crew,
  moored: [Moored],
  departures: [Int],
  count: Int,
) -> Bool {
  count <= min(legs.size, min(departures.size, moored.size)) and every index in 1..count {
    is_allowed_stay(legs[index - 1].to, crew, moored[index].since, departures[index])
  }
}

proof fn trail_is_way(legs: [Leg], crew: Crew, moored: [Moored], departures: [Int], first: Int) {
  require is_trail(legs, crew, moored, departures, legs.size) and 0 <= first <= legs.size
  require has_allowed_stays(legs, crew, moored, departures, legs.size)
  decreases legs.size - first

  spec barge = moored[first]
  claim is_way(legs[first..], crew, barge.since, barge.worked, departures[first..])
  claim worked_after(legs[first..], crew, barge.since, barge.worked, departures[first..])
    == moored[legs.size].worked

  if first < legs.size { trail_is_way(legs, crew, moored, departures, first + 1) }
}

// A barge that has been ahead of some way so far can follow it from there.
proof fn trail_joins_way(
  legs: [Leg],
  crew: Crew,
  moored: [Moored],
  departures: [Int],
  count: Int,
  other: [Int],
) {
  require is_trail(legs, crew, moored, departures, count)
  require is_way(legs, crew, moored[0].since, moored[0].worked, other) and other.size == legs.size
  require every index in 0..count { departures[index] <= other[index] }

  claim is_way(legs[count..], crew, moored[count].since, moored[count].worked, other[count..])
  claim if count < legs.size {
    may_leave(legs[count], crew, moored[count].since, moored[count].worked, other[count])
  }

  claim if 0 < count < legs.size {
    arrival = other[count - 1] + duration(legs[count - 1].sections)
    arrival <= other[count] and is_allowed_stay(legs[count - 1].to, crew, arrival, other[count])
  }

  if count > 0 {
    last = count - 1
    trail_joins_way(legs, crew, moored, departures, last, other)
    prove legs[last..][1..] == legs[count..] and other[last..][1..] == other[count..]
    prove is_move(legs[last], crew, moored[last], departures[last], moored[count])
    minutes = duration(legs[last].sections)
    way_suits_barge_ahead(
      legs[count..],
      crew,
      other[last] + minutes,
      carried(crew, moored[last].since, moored[last].worked, other[last]) + minutes,
      other[count..],
      moored[count].since,
      moored[count].worked,
    )
  }
}

proof fn no_chance_is_final(
  legs: [Leg],
  crew: Crew,
  moored: [Moored],
  departures: [Int],
  index: Int,
) {
  require is_trail(legs, crew, moored, departures, index) and index < legs.size
  require is_lower_bound(legs, crew, moored[0].since, moored[0].worked, departures)
  require every departure: Minute {
    departure < departures[index]
      or not may_leave(legs[index], crew, moored[index].since, moored[index].worked, departure)
  }

  claim not has_way(legs, crew, moored[0].since, moored[0].worked)

  prove every other: List<Minute> {
    if is_way(legs, crew, moored[0].since, moored[0].worked, other) { false }
  } by {
    trail_joins_way(legs, crew, moored, departures, index, other)
  }
}

proof fn first_chance_is_bound(
  legs: [Leg],
  crew: Crew,
  moored: [Moored],
  departures: [Int],
  index: Int,
  departure: Int,
) {
  require is_trail(legs, crew, moored, departures, index) and index < legs.size
  require is_lower_bound(legs, crew, moored[0].since, moored[0].worked, departures)
  require every earlier in departures[index]..departure {
    not may_leave(legs[index], crew, moored[index].since, moored[index].worked, earlier)
  }

  claim is_lower_bound(
    legs,
    crew,
    moored[0].since,
    moored[0].worked,
    departures.with_item_at(index, departure),
  )

  prove every other: List<Minute> {
    if is_way(legs, crew, moored[0].since, moored[0].worked, other) { departure <= other[index] }
  } by {
    trail_joins_way(legs, crew, moored, departures, index, other)
  }
}

// A way that leaves later makes a longer stay, so it can't arrive any sooner either.
proof fn first_arrival_is_bound(
  legs: [Leg],
  crew: Crew,
  moored: [Moored],
  departures: [Int],
  index: Int,
  arrival: Minute,
) {
  require is_trail(legs, crew, moored, departures, index) and 0 < index < legs.size
  require is_lower_bound(legs, crew, moored[0].since, moored[0].worked, departures)
  require every earlier in moored[index].since..arrival {
    not is_allowed_stay(legs[index - 1].to, crew, earlier, departures[index])
  }

  spec minutes = duration(legs[index - 1].sections)
  claim is_lower_bound(
    legs,
    crew,
    moored[0].since,
    moored[0].worked,
    departures.with_item_at(index - 1, arrival - minutes),
  )

  prove every other: List<Minute> {
    if is_way(legs, crew, moored[0].since, moored[0].worked, other) {
      arrival <= other[index - 1] + minutes
    }
  } by {
    trail_joins_way(legs, crew, moored, departures, index, other)
  }
}

spec fn are_outside(closures: [Span], from: Int, until: Int) -> Bool {
  every closure in closures { closure.until <= from or until <= closure.from }
}

spec fn has_closures_of(closures: [Span], leg: Leg) -> Bool {
  (every closure in leg.to.closures { closures.has(closure) }) and every section in leg.sections {
    every closure in section.closures { closures.has(closure) }
  }
}

spec fn is_calm_for(leg: Leg, crew: Crew, from: Int, until: Int) -> Bool {
  are_outside(leg.to.closures, from, until)
    and (every section in leg.sections { are_outside(section.closures, from, until) })
    and (crew.worked is not some(worked)
      or worked.as_of <= from - minutes_per_day
      or until + minutes_per_day <= worked.as_of)
}

spec fn is_calm(legs: [Leg], crew: Crew, from: Int, until: Int) -> Bool {
  every leg in legs { is_calm_for(leg, crew, from, until) }
}

// How many weeks sooner a leg is sailed, if the one before was brought forward by `weeks` and ends
// at `since`. It stays on a later day than that, and in the calm.
spec fn weeks_saved(calm: Int, since: Int, weeks: Int, departure: Int) -> Int {
  max(weeks, (departure - max(calm, since) - minutes_per_day).floor_div(clock.minutes_per_week))
}

// Cuts whole weeks out of each stay that runs on for long after the calm has started.
spec fn hastened(legs: [Leg], calm: Int, since: Int, weeks: Int, departures: [Int]) -> [Int] {
  claim result.size == departures.size

  if legs.size == 0 or departures.size != legs.size { return departures }
  saved = weeks_saved(calm, since, weeks, departures[0])
  departure = departures[0] - saved * clock.minutes_per_week
  arrival = departure + duration(legs[0].sections)
  [departure] + hastened(legs[1..], calm, arrival, saved, departures[1..])
}

proof fn departure_repeats(
  leg: Leg,
  crew: Crew,
  calm: Int,
  until: Int,
  departure: Int,
  weeks: Int,
) {
  spec sooner = departure - weeks * clock.minutes_per_week

  require is_safe_departure(leg, crew, departure) and is_calm_for(leg, crew, calm, until)
  require weeks > 0 and calm <= sooner and sooner + minutes_per_day <= until

  claim safety.keeps_hours(leg, crew, sooner) and safety.meets_no_closure(leg, sooner)

  departures.hours_repeat(leg, crew, departure, -weeks)
}

proof fn may_leave_sooner(
  leg: Leg,
  crew: Crew,
  calm: Int,
  until: Int,
  since: Int,
  worked: Int,
  weeks: Int,
  departure: Int,
) {
  spec new_since = since - weeks * clock.minutes_per_week
  spec saved = weeks_saved(calm, new_since, weeks, departure)
  spec sooner = departure - saved * clock.minutes_per_week

  require may_leave(leg, crew, since, worked, departure) and is_calm_for(leg, crew, calm, until)
  require worked >= 0 and weeks >= 0 and (weeks == 0 or calm <= new_since)
  require max(calm, new_since) + longest_leg <= until

  claim may_leave(leg, crew, new_since, worked, sooner)
  claim carried(crew, new_since, worked, sooner) <= carried(crew, since, worked, departure)
  claim sooner + duration(leg.sections) < max(calm, new_since) + longest_leg
  claim saved >= weeks and (saved == 0 or calm <= sooner)

  if saved > 0 { departure_repeats(leg, crew, calm, until, departure, saved) }
}

proof fn may_stay_sooner(
  mooring: Mooring,
  crew: Crew,
  calm: Int,
  until: Int,
  since: Int,
  weeks: Int,
  departure: Int,
) {
  spec new_since = since - weeks * clock.minutes_per_week
  spec sooner = departure - weeks_saved(calm, new_since, weeks, departure) * clock.minutes_per_week

  require is_allowed_stay(mooring, crew, since, departure)
    and are_outside(mooring.closures, calm, until)
  require weeks >= 0 and (weeks == 0 or calm <= new_since) and sooner <= until

  claim is_allowed_stay(mooring, crew, new_since, sooner)
}

proof fn hastened_is_way(
  legs: [Leg],
  crew: Crew,
  calm: Int,
  until: Int,
  since: Int,
  worked: Int,
  weeks: Int,
  departures: [Int],
) {
  spec new_since = since - weeks * clock.minutes_per_week
  spec sooner = hastened(legs, calm, new_since, weeks, departures)

  require is_way(legs, crew, since, worked, departures) and is_calm(legs, crew, calm, until)
  require worked >= 0 and weeks >= 0 and (weeks == 0 or calm <= new_since)
  require max(calm, new_since) + legs.size * longest_leg <= until

  claim is_way(legs, crew, new_since, worked, sooner)
  claim every index, time in sooner {
    new_since <= time <= departures[index]
      and time < max(calm, new_since) + (index + 1) * longest_leg
  }

  if legs.size > 0 {
    saved = weeks_saved(calm, new_since, weeks, departures[0])
    minutes = duration(legs[0].sections)
    arrival = departures[0] + minutes
    new_arrival = arrival - saved * clock.minutes_per_week
    work = carried(crew, since, worked, departures[0]) + minutes
    rest = hastened(legs[1..], calm, new_arrival, saved, departures[1..])
    may_leave_sooner(legs[0], crew, calm, until, since, worked, weeks, departures[0])
    hastened_is_way(legs[1..], crew, calm, until, arrival, work, saved, departures[1..])
    way_suits_barge_ahead(
      legs[1..],
      crew,
      new_arrival,
      work,
      rest,
      new_arrival,
      carried(crew, new_since, worked, sooner[0]) + minutes,
    )
    if legs.size > 1 {
      may_stay_sooner(legs[0].to, crew, calm, until, arrival, saved, departures[1])
    }
  }
}

// Claims about every way only speak of those that fit in a List.
pub spec fn fits_in_list(times: [Int]) -> Bool {
  times.size <= 1 << 48 and every time in times { Int.min_value() <= time <= Int.max_value() }
}

// If there's any way, there's one that's through each leg in time, so no lower bound is later.
proof fn late_bound_is_final(
  legs: [Leg],
  crew: Crew,
  since: Minute,
  worked: Int,
  times: [Int],
  calm: Int,
  index: Int,
) {
  require is_lower_bound(legs, crew, since, worked, times) and worked >= 0 and fits_in_list([since])
  require since <= calm and is_calm(legs, crew, calm, calm + legs.size * longest_leg)
  require 0 <= index < legs.size and times[index] >= calm + (index + 1) * longest_leg

  claim not has_way(legs, crew, since, worked)

  prove every other: List<Minute> {
    if is_way(legs, crew, since, worked, other) { false }
  } by {
    hastened_is_way(legs, crew, calm, calm + legs.size * longest_leg, since, worked, 0, other)
  }
}

// The rest of a way suits a fresh crew that's at any of its moorings in time.
proof fn rest_is_way(
  legs: [Leg],
  crew: Crew,
  since: Int,
  worked: Int,
  way: [Int],
  first: Int,
  from: Int,
) {
  require is_way(legs, crew, since, worked, way) and worked >= 0
  require 0 <= first < legs.size == way.size and from <= way[first]

  claim is_way(legs[first..], crew, from, 0, way[first..])

  if first == 0 {
    way_suits_barge_ahead(legs, crew, since, worked, way, from, 0)
  } else {
    minutes = duration(legs[0].sections)
    work = carried(crew, since, worked, way[0]) + minutes
    rest_is_way(legs[1..], crew, way[0] + minutes, work, way[1..], first - 1, from)
  }
}

proof fn departures_follow(legs: [Leg], crew: Crew, since: Int, worked: Int, way: [Int]) {
  require is_way(legs, crew, since, worked, way)

  claim way.size == legs.size and every time in way { since <= way[0] <= time }

  if legs.size > 0 {
    minutes = duration(legs[0].sections)
    work = carried(crew, since, worked, way[0]) + minutes
    departures_follow(legs[1..], crew, way[0] + minutes, work, way[1..])
  }
}

proof fn ways_start_later(legs: [Leg], crew: Crew, since: Int, times: [Int]) {
  require times.size == legs.size and every time in times { time == since }

  claim is_lower_bound(legs, crew, since, 0, times)

  prove every other: List<Minute> {
    if is_way(legs, crew, since, 0, other) {
      other.size == times.size and every index, time in times { time <= other[index] }
    }
  } by {
    departures_follow(legs, crew, since, 0, other)
  }
}

spec fn are_eased(run: [Leg], legs: [Leg], crew: Crew, end: Int) -> Bool {
  0 < run.size <= legs.size and every index, leg in run { is_eased(leg, legs[index], crew, end) }
}

// A way that's through the first few legs by `end` also gets through their eased versions.
proof fn early_way_suits_eased(
  run: [Leg],
  legs: [Leg],
  crew: Crew,
  since: Int,
  worked: Int,
  way: [Int],
  end: Int,
) {
  require is_way(legs, crew, since, worked, way) and way.size == legs.size and fits_in_list(way)
  require are_eased(run, legs, crew, end) and way[run.size - 1] + minutes_per_day <= end

  claim is_way(run, crew, since, worked, way[..run.size])

  minutes = duration(legs[0].sections)
  work = carried(crew, since, worked, way[0]) + minutes
  if run.size > 1 {
    departures_follow(legs[1..], crew, way[0] + minutes, work, way[1..])
    early_way_suits_eased(run[1..], legs[1..], crew, way[0] + minutes, work, way[1..], end)
  }
}

// If there's no way through the eased run, no way through the real one is over by `end`.
proof fn blocked_run_is_bound(
  legs: [Leg],
  crew: Crew,
  start: Moored,
  departures: [Int],
  first: Int,
  run: [Leg],
  end: Int,
) {
  require is_lower_bound(legs, crew, start.since, start.worked, departures)
  require 0 <= first < legs.size and are_eased(run, legs[first..], crew, end)
  require not has_way(run, crew, departures[first], 0)

  spec last = first + run.size - 1
  claim is_lower_bound(
    legs,
    crew,
    start.since,
    start.worked,
    departures.with_item_at(last, end - minutes_per_day),
  )

  prove every other: List<Minute> {
    if is_way(legs, crew, start.since, start.worked, other) { end - minutes_per_day <= other[last] }
  } by {
    rest_is_way(legs, crew, start.since, start.worked, other, first, departures[first])
    if other[last] + minutes_per_day <= end {
      early_way_suits_eased(run, legs[first..], crew, departures[first], 0, other[first..], end)
    }
  }
}
