// Carries what's proved of all safe schedules over to all safe voyages.
part of voyage

spec fn are_legs_of(legs: [Leg], route: Route, barge: Length) -> Bool {
  legs.size > 0
    and legs[0].from == route.from
    and places_along(legs)
      == route.via.filter(place => is_of_use(place, barge)) + [Place.mooring(route.to)]
}

proof fn voyages_have_schedules(route: Route, barge: Length, crew: Crew, legs: [Leg], ready: Int) {
  require are_legs_of(legs, route, barge)

  claim every other: Voyage {
    if is_safe_voyage(other, route, barge, crew, ready) {
      timetable.has_safe_schedule(legs, crew, other.timetable, other.departure, other.arrival)
        and is_safe_schedule(legs, crew, ready, schedule_of(other.timetable, other.departure))
    }
  } by {
    timetable.safe_timetable_has_schedule(
      legs, crew, other.timetable, other.departure, other.arrival,
    )
  }
}

proof fn no_voyage_is_ahead(
  route: Route,
  barge: Length,
  crew: Crew,
  legs: [Leg],
  ready: Int,
  start: Int,
  departures: [Int],
) {
  require are_legs_of(legs, route, barge)
    and schedule.is_never_behind(legs, crew, ready, start, departures)

  claim every other: Voyage {
    if is_safe_voyage(other, route, barge, crew, ready) and start <= other.departure {
      is_no_later(departures, schedule_of(other.timetable, other.departure))
        and arrival_by(legs, departures) <= other.arrival
    }
  } by {
    timetable.safe_timetable_has_schedule(
      legs, crew, other.timetable, other.departure, other.arrival,
    )
    schedule_is_not_ahead(
      legs,
      crew,
      ready,
      start,
      departures,
      other.departure,
      schedule_of(other.timetable, other.departure),
    )
  }
}

proof fn schedule_is_not_ahead(
  legs: [Leg],
  crew: Crew,
  ready: Int,
  start: Int,
  departures: [Int],
  other_start: Int,
  other: [Minute],
) {
  require legs.size > 0 and schedule.is_never_behind(legs, crew, ready, start, departures)
  require is_safe_schedule(legs, crew, other_start, other) and start <= other_start
  require ready <= other_start and is_allowed_stay(legs[0].from, crew, ready, other[0])

  // `is_never_behind` only speaks of schedules that fit in a List.
  require legs.size <= 1 << 48
    and every departure in other { Int.min_value() <= departure <= Int.max_value() }

  claim is_no_later(departures, other) and arrival_by(legs, departures) <= arrival_by(legs, other)
}

proof fn no_voyage_starts_later(
  route: Route,
  barge: Length,
  crew: Crew,
  legs: [Leg],
  ready: Int,
  start: Int,
  deadline: Int,
) {
  require are_legs_of(legs, route, barge)
    and schedule.misses_deadline_from(legs, crew, ready, start + 1, deadline)

  claim every other: Voyage {
    if is_safe_voyage(other, route, barge, crew, ready) {
      other.departure <= start or other.arrival > deadline
    }
  } by {
    timetable.safe_timetable_has_schedule(
      legs, crew, other.timetable, other.departure, other.arrival,
    )
    schedule.start_only_matters_first(
      legs,
      crew,
      other.departure,
      ready,
      schedule_of(other.timetable, other.departure),
    )
  }
}
