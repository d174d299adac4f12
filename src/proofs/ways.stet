// Facts about ways that the searches rely on.
part of ways

// Claims about every way only speak of those that fit in a List.
pub spec fn fits_in_list(times: [Int]) -> Bool {
  times.size <= 1 << 48 and every time in times { Int.min_value() <= time <= Int.max_value() }
}

// A way still works for a barge that's there in time, and has no more of that day's work behind it.
pub proof fn way_suits_barge_ahead(
  legs: [Leg],
  crew: Crew,
  since: Int,
  worked: Int,
  departures: [Int],
  ahead_since: Int,
  ahead_worked: Int,
) {
  require is_way(legs, crew, since, worked, departures)
  require departures.size == 0
    or (ahead_since <= departures[0]
      and carried(crew, ahead_since, ahead_worked, departures[0])
        <= carried(crew, since, worked, departures[0]))

  claim is_way(legs, crew, ahead_since, ahead_worked, departures)

  if legs.size > 0 {
    minutes = duration(legs[0].sections)
    way_suits_barge_ahead(
      legs[1..],
      crew,
      departures[0] + minutes,
      carried(crew, since, worked, departures[0]) + minutes,
      departures[1..],
      departures[0] + minutes,
      carried(crew, ahead_since, ahead_worked, departures[0]) + minutes,
    )
  }
}

// The rest of a way suits a fresh crew that's at any of its moorings in time.
pub proof fn rest_is_way(
  legs: [Leg],
  crew: Crew,
  since: Int,
  worked: Int,
  way: [Int],
  first: Int,
  from: Int,
) {
  require is_way(legs, crew, since, worked, way) and worked >= 0
  require 0 <= first < legs.size == way.size and from <= way[first]

  claim is_way(legs[first..], crew, from, 0, way[first..])

  if first == 0 {
    way_suits_barge_ahead(legs, crew, since, worked, way, from, 0)
  } else {
    minutes = duration(legs[0].sections)
    work = carried(crew, since, worked, way[0]) + minutes
    rest_is_way(legs[1..], crew, way[0] + minutes, work, way[1..], first - 1, from)
  }
}

pub proof fn departures_follow(legs: [Leg], crew: Crew, since: Int, worked: Int, way: [Int]) {
  require is_way(legs, crew, since, worked, way)

  claim way.size == legs.size and every time in way { since <= way[0] <= time }

  if legs.size > 0 {
    minutes = duration(legs[0].sections)
    work = carried(crew, since, worked, way[0]) + minutes
    departures_follow(legs[1..], crew, way[0] + minutes, work, way[1..])
  }
}

pub proof fn ways_start_later(legs: [Leg], crew: Crew, start: Moored, times: [Int]) {
  require times.size == legs.size and every time in times { time == start.since }

  claim is_lower_bound(legs, crew, start, times)

  prove every other: List<Minute> {
    if is_way(legs, crew, start.since, start.worked, other) {
      other.size == times.size and every index, time in times { time <= other[index] }
    }
  } by {
    departures_follow(legs, crew, start.since, start.worked, other)
  }
}
