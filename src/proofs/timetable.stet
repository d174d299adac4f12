// Proves that every safe timetable keeps to a safe schedule, so that what's claimed of all
// schedules holds of all voyages.
part of timetable

pub spec fn has_safe_schedule(
  legs: [Leg],
  crew: Crew,
  visits: [Visit],
  start: Int,
  end: Int,
) -> Bool {
  departures = schedule_of(visits, start)
  is_safe_schedule(legs, crew, start, departures)
    and departures.size > 0
    and departures[0] == start
    and arrival_by(legs, departures) <= end
    and every departure in departures { start <= departure <= end }
}

// This is the converse of `visits`: a safe timetable can't do anything that a safe schedule can't.
pub proof fn safe_timetable_has_schedule(
  legs: [Leg],
  crew: Crew,
  visits: [Visit],
  start: Int,
  end: Int,
) {
  require legs.size > 0 and visits.map(visit => visit.place) == places_along(legs)
  require is_safe_timetable(visits, crew, start, end)

  claim has_safe_schedule(legs, crew, visits, start, end)

  first_legs_have_schedule(legs, crew, visits, start, end, legs.size)
}

// The times are those of leaving each mooring, up to the one that ends the first `count` legs.
spec fn sails_safely(legs: [Leg], crew: Crew, times: [Int], count: Int) -> Bool {
  times.size == count + 1 and 0 <= count <= legs.size and every index in 0..count {
    is_safe_departure(legs[index], crew, times[index])
      and times[index] + duration(legs[index].sections) <= times[index + 1]
      and is_allowed_stay(
        legs[index].to,
        crew,
        times[index] + duration(legs[index].sections),
        times[index + 1],
      )
  }
}

proof fn first_legs_have_schedule(
  legs: [Leg],
  crew: Crew,
  visits: [Visit],
  start: Int,
  end: Int,
  count: Int,
) {
  require 0 <= count <= legs.size
    and visits.map(visit => visit.place) == places_along(legs[..count])
  require is_safe_timetable(visits, crew, start, end)

  spec times = [start] + leaving_times(visits)
  claim sails_safely(legs, crew, times, count) and times[count] == end
  claim every time in times { start <= time <= end }
  claim every day: Int {
    minutes_worked(legs, crew, times[..count], day) == minutes_under_way(visits, crew, day)
  }

  // Cut the timetable where its last leg starts.
  if count > 0 {
    leg = legs[count - 1]
    cut = places_along(legs[..count - 1]).size
    before = visits[..cut]
    after = visits[cut..]
    departure = visits[cut].from
    halves_are_safe(visits, crew, start, end, cut)
    first_legs_have_schedule(legs, crew, before, start, departure, count - 1)
    one_leg_is_safe(leg, crew, after, departure, end)
  }
}

proof fn halves_are_safe(visits: [Visit], crew: Crew, start: Int, end: Int, cut: Int) {
  require is_safe_timetable(visits, crew, start, end) and 0 <= cut < visits.size

  claim is_safe_timetable(visits[..cut], crew, start, visits[cut].from)
  claim is_safe_timetable(visits[cut..], crew, visits[cut].from, end)
  claim leaving_times(visits) == leaving_times(visits[..cut]) + leaving_times(visits[cut..])
  claim every day: Int {
    minutes_under_way(visits, crew, day)
      == minutes_under_way(visits[..cut], crew, day) + minutes_under_way(visits[cut..], crew, day)
  }

  prove every day: Int { minutes_under_way(visits[..cut], crew, day) >= 0 }
  prove every day: Int { minutes_under_way(visits[cut..], crew, day) >= 0 }
}

proof fn one_leg_is_safe(leg: Leg, crew: Crew, visits: [Visit], start: Int, end: Int) {
  require visits.map(visit => visit.place) == places_along([leg])
  require is_safe_timetable(visits, crew, start, end)

  claim is_safe_departure(leg, crew, start) and start + duration(leg.sections) <= end
  claim is_allowed_stay(leg.to, crew, start + duration(leg.sections), end)
  claim leaving_times(visits) == [end]
  claim every day: Int {
    minutes_under_way(visits, crew, day)
      == if day == sailing_day(crew, start) { duration(leg.sections) } else { 0 }
  }

  count = leg.sections.size
  prove visits.size == count + 1 and visits[count].place is :mooring(_)
  keeps_moving(leg, crew, visits, start, end, count)
  prove visits == visits[..count] + [visits[count]]
  prove minutes_under_way(visits, crew, sailing_day(crew, start)) == duration(leg.sections)
}

// Through the first `count` sections of a leg, the barge neither stops nor starts a new day.
proof fn keeps_moving(leg: Leg, crew: Crew, visits: [Visit], start: Int, end: Int, count: Int) {
  require 0 <= count <= leg.sections.size < visits.size
  require every index in 0..leg.sections.size {
    visits[index].place == Place.section(leg.sections[index])
  }

  require is_safe_timetable(visits, crew, start, end)

  claim every index in 0..=count { visits[index].from == entry_time(leg, index, start) }
  claim every index in 0..count {
    sailing_day(crew, visits[index].from) == sailing_day(crew, start)
  }

  claim leaving_times(visits[..count]).size == 0
  claim every day: Int {
    minutes_under_way(visits[..count], crew, day)
      == if day == sailing_day(crew, start) { visits[count].from - start } else { 0 }
  }

  if count > 0 {
    keeps_moving(leg, crew, visits, start, end, count - 1)
    prove visits[..count] == visits[..count - 1] + [visits[count - 1]]
  }
}
