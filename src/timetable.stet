// Turns a schedule into an account of where the barge is at each minute.
import ./clock { Minute }
import ./crew { Crew }
import ./route { Kind, Leg, Place, as_places, duration, places_along }
import ./safety {
  arrival_by, entry_time, is_allowed_stay, is_open_throughout, is_safe_departure, is_safe_schedule,
  is_within_limit, minutes_worked, misses_closures, moored_at, nightfall, sailing_day,
}

part proofs/timetable

// A visit to a mooring takes no time if the barge sails straight past.
pub data Visit { place: Place, from: Minute, until: Minute }

// The visits account for each minute from `start` to `end` once.
pub spec fn runs_between(visits: [Visit], start: Int, end: Int) -> Bool {
  if visits.size == 0 { return start == end }
  visits[0].from == start
    and visits[visits.size - 1].until == end
    and every index in 1..visits.size { visits[index].from == visits[index - 1].until }
}

// A barge may stay at a mooring that it reaches in the crew's day, within that mooring's limits.
// Anywhere else it keeps moving, and only in the crew's day.
pub spec fn is_safe_visit(visit: Visit, crew: Crew) -> Bool {
  match visit.place {
    :mooring(mooring) => visit.from <= visit.until
      and visit.from <= nightfall(crew, visit.from)
      and is_allowed_stay(mooring, crew, visit.from, visit.until)
    :section(section) => visit.until == visit.from + section.minutes
      and is_open_throughout(section, visit.from)
      and misses_closures(section, visit.from)
      and visit.until <= nightfall(crew, visit.from)
  }
}

pub spec fn minutes_under_way(visits: [Visit], crew: Crew, day: Int) -> Int {
  visits.sum(visit => if visit.place is :section(_) and sailing_day(crew, visit.from) == day {
    visit.until - visit.from
  } else {
    0
  })
}

pub spec fn is_safe_timetable(visits: [Visit], crew: Crew, start: Int, end: Int) -> Bool {
  runs_between(visits, start, end)
    and (every visit in visits { is_safe_visit(visit, crew) })
    and every day: Int {
      is_within_limit(crew, day, minutes_under_way(visits, crew, day))
    }
}

// When the barge leaves each mooring that it visits.
pub spec fn leaving_times(visits: [Visit]) -> [Int] {
  visits.filter(visit => visit.place is :mooring(_)).map(visit => visit.until)
}

// When the barge leaves each mooring but the last, beginning with the one at the start.
pub spec fn schedule_of(visits: [Visit], start: Int) -> [Int] {
  ([start] + leaving_times(visits)).first_items(leaving_times(visits).size)
}

// The barge reaches and leaves each place in the crew's day.
pub spec fn moves_by_day(visits: [Visit], crew: Crew) -> Bool {
  every visit in visits {
    visit.from <= nightfall(crew, visit.from) and visit.until <= nightfall(crew, visit.until)
  }
}

// Lists each place after the start, up to the last mooring.
pub fn visits(legs: [Leg], crew: Crew, departures: [Minute]) -> List<Visit> {
  proved require departures.size > 0 and is_safe_schedule(legs, crew, departures[0], departures)

  claim result.map(visit => visit.place) == places_along(legs)
  claim is_safe_timetable(result, crew, departures[0], arrival_by(legs, departures))
  claim schedule_of(result, departures[0]) == departures
  claim moves_by_day(result, crew)

  var all = List<Visit>()
  for index, leg in legs {
    invariant runs_between(
      all,
      departures[0],
      departures.get(index) else arrival_by(legs, departures),
    )
    invariant every visit in all { is_safe_visit(visit, crew) }
    invariant moves_by_day(all, crew)
    invariant [departures[0]] + leaving_times(all)
      == departures[..index] + [departures.get(index) else arrival_by(legs, departures)]
    invariant every day: Int {
      minutes_under_way(all, crew, day) == minutes_worked(legs, crew, departures[..index], day)
    }

    spec before = all
    arrives = departures[index] + leg.minutes()
    all.append(visits_under_way(leg, crew, departures[index]))
    all.push(Visit {
      place: :mooring(leg.to),
      from: arrives,
      until: departures.get(index + 1) else arrives,
    })

    prove leaving_times(all) == leaving_times(before) + [departures.get(index + 1) else arrives]
  }

  all
}

fn visits_under_way(leg: Leg, crew: Crew, departure: Minute) -> List<Visit> {
  proved require is_safe_departure(leg, crew, departure)

  claim result.map(visit => visit.place) == as_places(leg.sections)
  claim runs_between(result, departure, departure + duration(leg.sections))
  claim leaving_times(result).size == 0
  claim every visit in result {
    is_safe_visit(visit, crew) and sailing_day(crew, visit.from) == sailing_day(crew, departure)
  }

  claim every day: Int {
    minutes_under_way(result, crew, day)
      == if day == sailing_day(crew, departure) { duration(leg.sections) } else { 0 }
  }

  var passed = List<Visit>(), now = departure
  for index, section in leg.sections {
    invariant now == entry_time(leg, index, departure) and departure <= now
    invariant runs_between(passed, departure, now)
    invariant every day: Int {
      minutes_under_way(passed, crew, day)
        == if day == sailing_day(crew, departure) { now - departure } else { 0 }
    }

    prove now + section.minutes <= departure + duration(leg.sections)
    passed.push(Visit { place: :section(section), from: now, until: now + section.minutes })
    now += section.minutes
  }

  passed
}

// Passing a bridge counts as sailing, and a night's rest as waiting.
pub data Totals { sailing: Int = 0, locking: Int = 0, waiting: Int = 0 }

pub spec fn minutes_passing(visits: [Visit], kind: Kind) -> Int {
  visits.sum(visit => if visit.place is :section(section) and section.kind == kind {
    visit.until - visit.from
  } else {
    0
  })
}

pub spec fn minutes_moored(visits: [Visit]) -> Int {
  visits.sum(visit => if visit.place is :mooring(_) { visit.until - visit.from } else { 0 })
}

pub spec fn are_the_totals(sums: Totals, visits: [Visit]) -> Bool {
  sums.sailing == minutes_passing(visits, :reach) + minutes_passing(visits, :bridge)
    and sums.locking == minutes_passing(visits, :lock)
    and sums.waiting == minutes_moored(visits)
}

pub fn totals(visits: [Visit]) -> Totals {
  claim are_the_totals(result, visits)
  claim if visits.size > 0 and runs_between(visits, visits[0].from, visits[visits.size - 1].until) {
    result.sailing + result.locking + result.waiting
      == visits[visits.size - 1].until - visits[0].from
  }

  var sums = Totals {}
  for index, visit in visits {
    invariant if visits.size > 0
        and runs_between(visits, visits[0].from, visits[visits.size - 1].until) {
      sums.sailing + sums.locking + sums.waiting
        == if index == 0 { 0 } else { visits[index - 1].until - visits[0].from }
    }

    minutes = visit.until - visit.from
    match visit.place {
      :mooring(_) => sums.waiting += minutes
      :section(section) => match section.kind {
        :lock => sums.locking += minutes
        :reach | :bridge => sums.sailing += minutes
      }
    }
  }

  sums
}
