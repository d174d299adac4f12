// Plans a voyage.
import ./clock { Minute }
import ./crew { Crew }
import ./route { Leg, Length, Mooring, MooringTooShort, Place, Route, is_of_use, places_along }
import ./safety {
  arrival_by, has_endless_closure, is_allowed_stay, is_passable_unless_closed, is_safe_schedule,
  nightfall, sailing_day,
}
import ./schedule { Impassable, MooringLimits }
import ./timetable { Totals, Visit, is_safe_timetable, schedule_of }

part proofs/voyage

pub data Stop { mooring: Mooring, from: Minute, until: Minute, is_overnight: Bool }

// A voyage starts when the barge casts off, so time at the first mooring isn't part of it.
pub data Voyage {
  departure: Minute,
  arrival: Minute,
  timetable: List<Visit>,
  stops: List<Stop>,
  totals: Totals,
}

// Both voyages have the earliest possible arrival. One leaves as soon as it safely can, and the
// other as late as it can.
pub data Plan { soonest: Voyage, latest: Voyage }

pub spec fn are_the_waits(stops: [Stop], visits: [Visit]) -> Bool {
  stops.map(stop => Visit { place: :mooring(stop.mooring), from: stop.from, until: stop.until })
    == visits.filter(visit => visit.place is :mooring(_) and visit.from < visit.until)
}

// This is the one meaning of safe in `plan`'s claims, both for its own voyages and for all those
// that they're compared with.
pub spec fn is_safe_voyage(
  voyage: Voyage,
  route: Route,
  barge: Length,
  crew: Crew,
  ready: Int,
) -> Bool {
  barge <= route.from.max_length
    and barge <= route.to.max_length
    and ready <= voyage.departure
    and is_allowed_stay(route.from, crew, ready, voyage.departure)
    and voyage.timetable.map(visit => visit.place)
      == route.via.filter(place => is_of_use(place, barge)) + [Place.mooring(route.to)]
    and is_safe_timetable(voyage.timetable, crew, voyage.departure, voyage.arrival)
}

// A stop is overnight if the crew's next day starts during it, or as it ends.
pub spec fn is_rightly_marked(stop: Stop, crew: Crew) -> Bool {
  stop.is_overnight == (sailing_day(crew, stop.from) < sailing_day(crew, stop.until))
}

// The stops and the totals agree with the timetable.
pub spec fn is_summed_up(voyage: Voyage, barge: Length, crew: Crew) -> Bool {
  totals = voyage.totals
  are_the_waits(voyage.stops, voyage.timetable)
    and (every stop in voyage.stops {
      barge <= stop.mooring.max_length and is_rightly_marked(stop, crew)
    })
    and timetable.are_the_totals(totals, voyage.timetable)
    and totals.sailing + totals.locking + totals.waiting == voyage.arrival - voyage.departure
}

pub spec fn fit_the_night(stops: [Stop], crew: Crew) -> Bool {
  every stop in stops {
    dusk = nightfall(crew, stop.from)
    dawn = dusk + clock.minutes_per_day - crew.day.minutes
    if stop.is_overnight { stop.from <= dusk and dawn <= stop.until } else { stop.until <= dusk }
  }
}

// No stop is a night where that's barred, is too long, or has a minute when its mooring is closed.
pub spec fn are_welcome(stops: [Stop]) -> Bool {
  every stop in stops {
    mooring = stop.mooring
    (mooring.overnight or not stop.is_overnight)
      and (mooring.max_stay is not some(longest) or stop.until <= stop.from + longest)
      and every minute in stop.from..stop.until {
        not (any closure in mooring.closures { closure.from <= minute < closure.until })
          and not (mooring.closed_from is some(from) and from <= minute)
      }
  }
}

// The wait before the barge casts off isn't one of a voyage's stops, but could do the same harm.
pub spec fn wait_at_start(voyage: Voyage, route: Route, crew: Crew, ready: Minute) -> Stop {
  is_overnight = sailing_day(crew, ready) < sailing_day(crew, voyage.departure)
  Stop { mooring: route.from, from: ready, until: voyage.departure, is_overnight }
}

// The crew's next day, with its new limit, only ever starts in a stay of six hours at a mooring.
pub spec fn rests_between_days(visits: [Visit], crew: Crew) -> Bool {
  every visit in visits {
    if sailing_day(crew, visit.from) != sailing_day(crew, visit.until) {
      visit.place is :mooring(_) and visit.until - visit.from >= 6 * 60
    }
  }
}

// Of the safe voyages that start from `start` on, none leaves any mooring sooner.
pub spec fn is_prompt(
  voyage: Voyage,
  route: Route,
  barge: Length,
  crew: Crew,
  ready: Int,
  start: Int,
) -> Bool {
  every other: Voyage {
    if is_safe_voyage(other, route, barge, crew, ready) and start <= other.departure {
      is_no_later(
        schedule_of(voyage.timetable, voyage.departure),
        schedule_of(other.timetable, other.departure),
      )
    }
  }
}

pub spec fn is_no_later(times: [Int], others: [Int]) -> Bool {
  times.size == others.size and every index, time in times { time <= others[index] }
}

// Plans for a barge that's at the route's start at `ready`, and keeps that mooring's limits from
// then on. It fails with `MooringTooShort`, `Impassable` or `MooringLimits` if there's no safe
// voyage.
pub fn plan(route: Route, barge: Length, crew: Crew, ready: Minute) -> Plan {
  claim terminates
  claim if succeeds {
    is_safe_voyage(result.soonest, route, barge, crew, ready)
      and is_safe_voyage(result.latest, route, barge, crew, ready)
  }

  claim if succeeds {
    is_summed_up(result.soonest, barge, crew) and is_summed_up(result.latest, barge, crew)
  }

  // A promised night's rest is never cut short, and a plain wait never runs into the night.
  claim if succeeds {
    fit_the_night(result.soonest.stops, crew) and fit_the_night(result.latest.stops, crew)
  }

  claim if succeeds {
    rests_between_days(result.soonest.timetable, crew)
      and rests_between_days(result.latest.timetable, crew)
  }

  claim if succeeds {
    are_welcome(result.soonest.stops) and are_welcome(result.latest.stops)
  }

  claim if succeeds {
    are_welcome([wait_at_start(result.soonest, route, crew, ready)])
      and are_welcome([wait_at_start(result.latest, route, crew, ready)])
  }

  claim if succeeds {
    ready <= result.soonest.departure <= result.latest.departure
      and result.latest.arrival == result.soonest.arrival
  }

  // A refusal means that there's no safe voyage from `ready` on.
  claim if fails {
    every other: Voyage { not is_safe_voyage(other, route, barge, crew, ready) }
  }

  // And what it names is at fault.
  claim if fails MooringTooShort { mooring } {
    barge > mooring.max_length and (mooring == route.from or mooring == route.to)
  }

  claim if fails Impassable { leg } {
    schedule.is_first_impassable(route.legs(barge), crew, ready, leg)
      and (has_endless_closure(leg) or not is_passable_unless_closed(leg, crew))
  }

  claim if fails MooringLimits { stretch } {
    schedule.is_first_barred(route.legs(barge), crew, ready, stretch)
  }

  // No safe voyage arrives sooner, or leaves later and arrives as soon.
  claim if succeeds {
    every other: Voyage {
      if is_safe_voyage(other, route, barge, crew, ready) {
        result.soonest.arrival <= other.arrival
          and (other.departure <= result.latest.departure or other.arrival > result.latest.arrival)
      }
    }
  }

  // Neither voyage lingers at a mooring that it could safely leave.
  claim if succeeds {
    is_prompt(result.soonest, route, barge, crew, ready, ready)
      and is_prompt(result.latest, route, barge, crew, ready, result.latest.departure)
  }

  legs = route.legs(barge)

  // The search only looks at schedules, which loses nothing since every safe voyage keeps to one.
  proof voyages_have_schedules(route, barge, crew, legs, ready)

  soonest = schedule.earliest(legs, crew, ready)
  latest = schedule.latest(legs, crew, ready, soonest)
  proof no_voyage_is_ahead(route, barge, crew, legs, ready, ready, soonest)
  proof no_voyage_is_ahead(route, barge, crew, legs, ready, latest[0], latest)
  proof no_voyage_starts_later(
    route,
    barge,
    crew,
    legs,
    ready,
    latest[0],
    arrival_by(legs, soonest),
  )
  Plan { soonest: voyage_by(legs, crew, soonest), latest: voyage_by(legs, crew, latest) }
}

fn voyage_by(legs: [Leg], crew: Crew, departures: [Minute]) -> Voyage {
  proved require departures.size > 0 and is_safe_schedule(legs, crew, departures[0], departures)

  visits = timetable.visits(legs, crew, departures)
  Voyage {
    departure: departures[0],
    arrival: schedule.arrival(legs, departures),
    stops: stops_in(visits, crew),
    totals: timetable.totals(visits),
    timetable: visits,
  }
}

fn stops_in(visits: [Visit], crew: Crew) -> List<Stop> {
  claim are_the_waits(result, visits)
  claim every stop in result { is_rightly_marked(stop, crew) }
  claim if timetable.moves_by_day(visits, crew) { fit_the_night(result, crew) }
  claim if (every visit in visits { timetable.is_safe_visit(visit, crew) }) { are_welcome(result) }

  var stops = List<Stop>()
  for visit in visits {
    if visit.place is :mooring(mooring) and visit.from < visit.until {
      is_overnight = crew.day_number(visit.from) < crew.day_number(visit.until)
      stops.push(Stop { mooring, from: visit.from, until: visit.until, is_overnight })
    }
  }

  stops
}
