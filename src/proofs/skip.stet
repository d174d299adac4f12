// Proves that skipping to the end of a closure loses no way.
part of skip

// A barge that's through by `end` may do on the `eased` leg whatever it may do on the real one.
spec fn is_eased(eased: Leg, leg: Leg, crew: Crew, end: Int) -> Bool {
  duration(eased.sections) == duration(leg.sections)
    and (every departure: Minute {
      if is_safe_departure(leg, crew, departure) and departure + minutes_per_day <= end {
        is_safe_departure(eased, crew, departure)
      }
    })
    and every from: Minute {
      every until: Minute {
        if is_allowed_stay(leg.to, crew, from, until) and until <= end {
          is_allowed_stay(eased.to, crew, from, until)
        }
      }
    }
}

spec fn are_eased(run: [Leg], legs: [Leg], crew: Crew, end: Int) -> Bool {
  0 < run.size <= legs.size and every index, leg in run { is_eased(leg, legs[index], crew, end) }
}

// A way that's through the first few legs by `end` also gets through their eased versions.
proof fn early_way_suits_eased(
  run: [Leg],
  legs: [Leg],
  crew: Crew,
  since: Int,
  worked: Int,
  way: [Int],
  end: Int,
) {
  require is_way(legs, crew, since, worked, way) and way.size == legs.size and fits_in_list(way)
  require are_eased(run, legs, crew, end) and way[run.size - 1] + minutes_per_day <= end

  claim is_way(run, crew, since, worked, way[..run.size])

  minutes = duration(legs[0].sections)
  work = carried(crew, since, worked, way[0]) + minutes
  if run.size > 1 {
    departures_follow(legs[1..], crew, way[0] + minutes, work, way[1..])
    early_way_suits_eased(run[1..], legs[1..], crew, way[0] + minutes, work, way[1..], end)
  }
}

// If there's no way through the eased run, no way through the real one is over by `end`.
proof fn blocked_run_is_bound(
  legs: [Leg],
  crew: Crew,
  start: Moored,
  departures: [Minute],
  first: Int,
  run: [Leg],
  end: Int,
) {
  require is_lower_bound(legs, crew, start, departures)
  require 0 <= first < legs.size and are_eased(run, legs[first..], crew, end)
  require not has_way(run, crew, Moored { since: departures[first] })

  spec last = first + run.size - 1
  claim is_lower_bound(legs, crew, start, departures.with_item_at(last, end - minutes_per_day))

  prove every other: List<Minute> {
    if is_way(legs, crew, start.since, start.worked, other) { end - minutes_per_day <= other[last] }
  } by {
    rest_is_way(legs, crew, start.since, start.worked, other, first, departures[first])
    if other[last] + minutes_per_day <= end {
      early_way_suits_eased(run, legs[first..], crew, departures[first], 0, other[first..], end)
    }
  }
}
