// Proves that a sweep loses no way through a stretch, and that the trail it leaves is one.
part of sweep

spec fn is_move(leg: Leg, crew: Crew, from: Moored, departure: Int, to: Moored) -> Bool {
  may_leave(leg, crew, from.since, from.worked, departure)
    and to.since == departure + duration(leg.sections)
    and to.worked == carried(crew, from.since, from.worked, departure) + duration(leg.sections)
}

// The first `count` departures take the barge from each of `moored` to the next.
spec fn is_trail(legs: [Leg], crew: Crew, moored: [Moored], departures: [Int], count: Int) -> Bool {
  0 <= count <= legs.size == departures.size
    and moored.size == legs.size + 1
    and every index in 0..count {
      is_move(legs[index], crew, moored[index], departures[index], moored[index + 1])
    }
}

spec fn has_allowed_stays(
  legs: [Leg],
  crew: Crew,
  moored: [Moored],
  departures: [Int],
  count: Int,
) -> Bool {
  count <= min(legs.size, min(departures.size, moored.size)) and every index in 1..count {
    is_allowed_stay(legs[index - 1].to, crew, moored[index].since, departures[index])
  }
}

pub proof fn trail_is_way(
  legs: [Leg],
  crew: Crew,
  moored: [Moored],
  departures: [Int],
  first: Int,
) {
  require is_trail(legs, crew, moored, departures, legs.size) and 0 <= first <= legs.size
  require has_allowed_stays(legs, crew, moored, departures, legs.size)
  decreases legs.size - first

  spec barge = moored[first]
  claim is_way(legs[first..], crew, barge.since, barge.worked, departures[first..])
  claim worked_after(legs[first..], crew, barge.since, barge.worked, departures[first..])
    == moored[legs.size].worked

  if first < legs.size { trail_is_way(legs, crew, moored, departures, first + 1) }
}

// A barge that has been ahead of some way so far can follow it from there.
proof fn trail_joins_way(
  legs: [Leg],
  crew: Crew,
  moored: [Moored],
  departures: [Int],
  count: Int,
  other: [Int],
) {
  require is_trail(legs, crew, moored, departures, count)
  require is_way(legs, crew, moored[0].since, moored[0].worked, other) and other.size == legs.size
  require every index in 0..count { departures[index] <= other[index] }

  claim is_way(legs[count..], crew, moored[count].since, moored[count].worked, other[count..])
  claim if count < legs.size {
    may_leave(legs[count], crew, moored[count].since, moored[count].worked, other[count])
  }

  claim if 0 < count < legs.size {
    arrival = other[count - 1] + duration(legs[count - 1].sections)
    arrival <= other[count] and is_allowed_stay(legs[count - 1].to, crew, arrival, other[count])
  }

  if count > 0 {
    last = count - 1
    trail_joins_way(legs, crew, moored, departures, last, other)
    prove legs[last..][1..] == legs[count..] and other[last..][1..] == other[count..]
    prove is_move(legs[last], crew, moored[last], departures[last], moored[count])
    minutes = duration(legs[last].sections)
    way_suits_barge_ahead(
      legs[count..],
      crew,
      other[last] + minutes,
      carried(crew, moored[last].since, moored[last].worked, other[last]) + minutes,
      other[count..],
      moored[count].since,
      moored[count].worked,
    )
  }
}

proof fn no_chance_is_final(
  legs: [Leg],
  crew: Crew,
  moored: [Moored],
  departures: [Int],
  index: Int,
) {
  require is_trail(legs, crew, moored, departures, index) and index < legs.size
  require is_lower_bound(legs, crew, moored[0], departures)
  require every departure: Minute {
    departure < departures[index]
      or not may_leave(legs[index], crew, moored[index].since, moored[index].worked, departure)
  }

  claim not has_way(legs, crew, moored[0])

  prove every other: List<Minute> {
    if is_way(legs, crew, moored[0].since, moored[0].worked, other) { false }
  } by {
    trail_joins_way(legs, crew, moored, departures, index, other)
  }
}

proof fn first_chance_is_bound(
  legs: [Leg],
  crew: Crew,
  moored: [Moored],
  departures: [Int],
  index: Int,
  departure: Int,
) {
  require is_trail(legs, crew, moored, departures, index) and index < legs.size
  require is_lower_bound(legs, crew, moored[0], departures)
  require every earlier in departures[index]..departure {
    not may_leave(legs[index], crew, moored[index].since, moored[index].worked, earlier)
  }

  claim is_lower_bound(legs, crew, moored[0], departures.with_item_at(index, departure))

  prove every other: List<Minute> {
    if is_way(legs, crew, moored[0].since, moored[0].worked, other) { departure <= other[index] }
  } by {
    trail_joins_way(legs, crew, moored, departures, index, other)
  }
}

// A way that leaves later makes a longer stay, so it can't arrive any sooner either.
proof fn first_arrival_is_bound(
  legs: [Leg],
  crew: Crew,
  moored: [Moored],
  departures: [Int],
  index: Int,
  arrival: Minute,
) {
  require is_trail(legs, crew, moored, departures, index) and 0 < index < legs.size
  require is_lower_bound(legs, crew, moored[0], departures)
  require every earlier in moored[index].since..arrival {
    not is_allowed_stay(legs[index - 1].to, crew, earlier, departures[index])
  }

  spec minutes = duration(legs[index - 1].sections)
  claim is_lower_bound(legs, crew, moored[0], departures.with_item_at(index - 1, arrival - minutes))

  prove every other: List<Minute> {
    if is_way(legs, crew, moored[0].since, moored[0].worked, other) {
      arrival <= other[index - 1] + minutes
    }
  } by {
    trail_joins_way(legs, crew, moored, departures, index, other)
  }
}
