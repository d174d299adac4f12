// Proves that holding back loses no way through a stretch.
part of stretch

spec fn is_move(leg: Leg, crew: Crew, from: Moored, departure: Int, to: Moored) -> Bool {
  may_leave(leg, crew, from.since, from.worked, departure)
    and to.since == departure + duration(leg.sections)
    and to.worked == carried(crew, from.since, from.worked, departure) + duration(leg.sections)
}

// The first `count` departures take the barge from each of `moored` to the next.
spec fn is_trail(legs: [Leg], crew: Crew, moored: [Moored], departures: [Int], count: Int) -> Bool {
  0 <= count <= legs.size == departures.size
    and moored.size == legs.size + 1
    and every index in 0..count {
      is_move(legs[index], crew, moored[index], departures[index], moored[index + 1])
    }
}

spec fn has_allowed_stays(
  legs: [Leg],
  crew: Crew,
  moored: [Moored],
  departures: [Int],
  count: Int,
) -> Bool {
  count <= min(legs.size, min(departures.size, moored.size)) and every index in 1..count {
    is_allowed_stay(legs[index - 1].to, crew, moored[index].since, departures[index])
  }
}

proof fn trail_is_way(legs: [Leg], crew: Crew, moored: [Moored], departures: [Int], first: Int) {
  require is_trail(legs, crew, moored, departures, legs.size) and 0 <= first <= legs.size
  require has_allowed_stays(legs, crew, moored, departures, legs.size)
  decreases legs.size - first

  spec barge = moored[first]
  claim is_way(legs[first..], crew, barge.since, barge.worked, departures[first..])
  claim worked_after(legs[first..], crew, barge.since, barge.worked, departures[first..])
    == moored[legs.size].worked

  if first < legs.size { trail_is_way(legs, crew, moored, departures, first + 1) }
}

// A barge that has been ahead of some way so far can follow it from there.
proof fn trail_joins_way(
  legs: [Leg],
  crew: Crew,
  moored: [Moored],
  departures: [Int],
  count: Int,
  other: [Int],
) {
  require is_trail(legs, crew, moored, departures, count)
  require is_way(legs, crew, moored[0].since, moored[0].worked, other) and other.size == legs.size
  require every index in 0..count { departures[index] <= other[index] }

  claim is_way(legs[count..], crew, moored[count].since, moored[count].worked, other[count..])
  claim if count < legs.size {
    may_leave(legs[count], crew, moored[count].since, moored[count].worked, other[count])
  }

  claim if 0 < count < legs.size {
    arrival = other[count - 1] + duration(legs[count - 1].sections)
    arrival <= other[count] and is_allowed_stay(legs[count - 1].to, crew, arrival, other[count])
  }

  if count > 0 {
    last = count - 1
    trail_joins_way(legs, crew, moored, departures, last, other)
    prove legs[last..][1..] == legs[count..] and other[last..][1..] == other[count..]
    prove is_move(legs[last], crew, moored[last], departures[last], moored[count])
    minutes = duration(legs[last].sections)
    way_suits_barge_ahead(
      legs[count..],
      crew,
      other[last] + minutes,
      carried(crew, moored[last].since, moored[last].worked, other[last]) + minutes,
      other[count..],
      moored[count].since,
      moored[count].worked,
    )
  }
}

proof fn no_chance_is_final(
  legs: [Leg],
  crew: Crew,
  moored: [Moored],
  departures: [Int],
  index: Int,
) {
  require is_trail(legs, crew, moored, departures, index) and index < legs.size
  require is_lower_bound(legs, crew, moored[0].since, moored[0].worked, departures)
  require every departure: Minute {
    departure < departures[index]
      or not may_leave(legs[index], crew, moored[index].since, moored[index].worked, departure)
  }

  claim not has_way(legs, crew, moored[0].since, moored[0].worked)

  prove every other: List<Minute> {
    if is_way(legs, crew, moored[0].since, moored[0].worked, other) { false }
  } by {
    trail_joins_way(legs, crew, moored, departures, index, other)
  }
}

proof fn first_chance_is_bound(
  legs: [Leg],
  crew: Crew,
  moored: [Moored],
  departures: [Int],
  index: Int,
  departure: Int,
) {
  require is_trail(legs, crew, moored, departures, index) and index < legs.size
  require is_lower_bound(legs, crew, moored[0].since, moored[0].worked, departures)
  require every earlier in departures[index]..departure {
    not may_leave(legs[index], crew, moored[index].since, moored[index].worked, earlier)
  }

  claim is_lower_bound(
    legs,
    crew,
    moored[0].since,
    moored[0].worked,
    departures.with_item_at(index, departure),
  )

  prove every other: List<Minute> {
    if is_way(legs, crew, moored[0].since, moored[0].worked, other) { departure <= other[index] }
  } by {
    trail_joins_way(legs, crew, moored, departures, index, other)
  }
}

// A way that leaves later makes a longer stay, so it can't arrive any sooner either.
proof fn first_arrival_is_bound(
  legs: [Leg],
  crew: Crew,
  moored: [Moored],
  departures: [Int],
  index: Int,
  arrival: Minute,
) {
  require is_trail(legs, crew, moored, departures, index) and 0 < index < legs.size
  require is_lower_bound(legs, crew, moored[0].since, moored[0].worked, departures)
  require every earlier in moored[index].since..arrival {
    not is_allowed_stay(legs[index - 1].to, crew, earlier, departures[index])
  }

  spec minutes = duration(legs[index - 1].sections)
  claim is_lower_bound(
    legs,
    crew,
    moored[0].since,
    moored[0].worked,
    departures.with_item_at(index - 1, arrival - minutes),
  )

  prove every other: List<Minute> {
    if is_way(legs, crew, moored[0].since, moored[0].worked, other) {
      arrival <= other[index - 1] + minutes
    }
  } by {
    trail_joins_way(legs, crew, moored, departures, index, other)
  }
}

spec fn are_eased(run: [Leg], legs: [Leg], crew: Crew, end: Int) -> Bool {
  0 < run.size <= legs.size and every index, leg in run { is_eased(leg, legs[index], crew, end) }
}

// A way that's through the first few legs by `end` also gets through their eased versions.
proof fn early_way_suits_eased(
  run: [Leg],
  legs: [Leg],
  crew: Crew,
  since: Int,
  worked: Int,
  way: [Int],
  end: Int,
) {
  require is_way(legs, crew, since, worked, way) and way.size == legs.size and fits_in_list(way)
  require are_eased(run, legs, crew, end) and way[run.size - 1] + minutes_per_day <= end

  claim is_way(run, crew, since, worked, way[..run.size])

  minutes = duration(legs[0].sections)
  work = carried(crew, since, worked, way[0]) + minutes
  if run.size > 1 {
    departures_follow(legs[1..], crew, way[0] + minutes, work, way[1..])
    early_way_suits_eased(run[1..], legs[1..], crew, way[0] + minutes, work, way[1..], end)
  }
}

// If there's no way through the eased run, no way through the real one is over by `end`.
proof fn blocked_run_is_bound(
  legs: [Leg],
  crew: Crew,
  start: Moored,
  departures: [Int],
  first: Int,
  run: [Leg],
  end: Int,
) {
  require is_lower_bound(legs, crew, start.since, start.worked, departures)
  require 0 <= first < legs.size and are_eased(run, legs[first..], crew, end)
  require not has_way(run, crew, departures[first], 0)

  spec last = first + run.size - 1
  claim is_lower_bound(
    legs,
    crew,
    start.since,
    start.worked,
    departures.with_item_at(last, end - minutes_per_day),
  )

  prove every other: List<Minute> {
    if is_way(legs, crew, start.since, start.worked, other) { end - minutes_per_day <= other[last] }
  } by {
    rest_is_way(legs, crew, start.since, start.worked, other, first, departures[first])
    if other[last] + minutes_per_day <= end {
      early_way_suits_eased(run, legs[first..], crew, departures[first], 0, other[first..], end)
    }
  }
}
