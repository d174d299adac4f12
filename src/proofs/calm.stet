// Proves that legs which can be sailed at all can be sailed by the end of a calm.
part of calm

// How many weeks sooner a leg is sailed, if the one before was brought forward by `weeks` and ends
// at `since`. It stays on a later day than that, and in the calm.
spec fn weeks_saved(calm: Int, since: Int, weeks: Int, departure: Int) -> Int {
  max(weeks, (departure - max(calm, since) - minutes_per_day).floor_div(clock.minutes_per_week))
}

// Cuts whole weeks out of each stay that runs on for long after the calm has started.
spec fn hastened(legs: [Leg], calm: Int, since: Int, weeks: Int, departures: [Int]) -> [Int] {
  claim result.size == departures.size

  if legs.size == 0 or departures.size != legs.size { return departures }
  saved = weeks_saved(calm, since, weeks, departures[0])
  departure = departures[0] - saved * clock.minutes_per_week
  arrival = departure + duration(legs[0].sections)
  [departure] + hastened(legs[1..], calm, arrival, saved, departures[1..])
}

proof fn departure_repeats(
  leg: Leg,
  crew: Crew,
  calm: Int,
  until: Int,
  departure: Int,
  weeks: Int,
) {
  spec sooner = departure - weeks * clock.minutes_per_week

  require is_safe_departure(leg, crew, departure) and is_calm_for(leg, crew, calm, until)
  require weeks > 0 and calm <= sooner and sooner + minutes_per_day <= until

  claim safety.keeps_hours(leg, crew, sooner) and safety.meets_no_closure(leg, sooner)

  departures.hours_repeat(leg, crew, departure, -weeks)
}

proof fn may_leave_sooner(
  leg: Leg,
  crew: Crew,
  calm: Int,
  until: Int,
  since: Int,
  worked: Int,
  weeks: Int,
  departure: Int,
) {
  spec new_since = since - weeks * clock.minutes_per_week
  spec saved = weeks_saved(calm, new_since, weeks, departure)
  spec sooner = departure - saved * clock.minutes_per_week

  require may_leave(leg, crew, since, worked, departure) and is_calm_for(leg, crew, calm, until)
  require worked >= 0 and weeks >= 0 and (weeks == 0 or calm <= new_since)
  require max(calm, new_since) + allowance_per_leg <= until

  claim may_leave(leg, crew, new_since, worked, sooner)
  claim carried(crew, new_since, worked, sooner) <= carried(crew, since, worked, departure)
  claim sooner + duration(leg.sections) < max(calm, new_since) + allowance_per_leg
  claim saved >= weeks and (saved == 0 or calm <= sooner)

  if saved > 0 { departure_repeats(leg, crew, calm, until, departure, saved) }
}

proof fn may_stay_sooner(
  mooring: Mooring,
  crew: Crew,
  calm: Int,
  until: Int,
  since: Int,
  weeks: Int,
  departure: Int,
) {
  spec new_since = since - weeks * clock.minutes_per_week
  spec sooner = departure - weeks_saved(calm, new_since, weeks, departure) * clock.minutes_per_week

  require is_allowed_stay(mooring, crew, since, departure)
    and are_outside(mooring.closures, calm, until)
  require weeks >= 0 and (weeks == 0 or calm <= new_since) and sooner <= until

  claim is_allowed_stay(mooring, crew, new_since, sooner)
}

proof fn hastened_is_way(
  legs: [Leg],
  crew: Crew,
  calm: Int,
  until: Int,
  since: Int,
  worked: Int,
  weeks: Int,
  departures: [Int],
) {
  spec new_since = since - weeks * clock.minutes_per_week
  spec sooner = hastened(legs, calm, new_since, weeks, departures)

  require is_way(legs, crew, since, worked, departures) and is_calm(legs, crew, calm, until)
  require worked >= 0 and weeks >= 0 and (weeks == 0 or calm <= new_since)
  require max(calm, new_since) + legs.size * allowance_per_leg <= until

  claim is_way(legs, crew, new_since, worked, sooner)
  claim every index, time in sooner {
    new_since <= time <= departures[index]
      and time < max(calm, new_since) + (index + 1) * allowance_per_leg
  }

  if legs.size > 0 {
    saved = weeks_saved(calm, new_since, weeks, departures[0])
    minutes = duration(legs[0].sections)
    arrival = departures[0] + minutes
    new_arrival = arrival - saved * clock.minutes_per_week
    work = carried(crew, since, worked, departures[0]) + minutes
    rest = hastened(legs[1..], calm, new_arrival, saved, departures[1..])
    may_leave_sooner(legs[0], crew, calm, until, since, worked, weeks, departures[0])
    hastened_is_way(legs[1..], crew, calm, until, arrival, work, saved, departures[1..])
    way_suits_barge_ahead(
      legs[1..],
      crew,
      new_arrival,
      work,
      rest,
      new_arrival,
      carried(crew, new_since, worked, sooner[0]) + minutes,
    )
    if legs.size > 1 {
      may_stay_sooner(legs[0].to, crew, calm, until, arrival, saved, departures[1])
    }
  }
}

// If there's any way, there's one that's through each leg in time, so no lower bound is later.
pub proof fn late_bound_is_final(
  legs: [Leg],
  crew: Crew,
  start: Moored,
  times: [Int],
  calm: Int,
  index: Int,
) {
  require is_lower_bound(legs, crew, start, times)
  require start.since <= calm and is_calm(legs, crew, calm, calm + legs.size * allowance_per_leg)
  require 0 <= index < legs.size and times[index] >= calm + (index + 1) * allowance_per_leg

  claim not has_way(legs, crew, start)

  prove every other: List<Minute> {
    if is_way(legs, crew, start.since, start.worked, other) { false }
  } by {
    hastened_is_way(
      legs,
      crew,
      calm,
      calm + legs.size * allowance_per_leg,
      start.since,
      start.worked,
      0,
      other,
    )
  }
}
