// Finds how far ahead a search has to look before it may say that there's no way through.
import ./clock { Minute, Span, minutes_per_day }
import ./crew { Crew }
import ./departures
import ./route { Leg, Mooring, duration }
import ./safety { is_allowed_stay, is_safe_departure }
import ./ways { Moored, carried, has_way, is_lower_bound, is_way, may_leave, way_suits_barge_ahead }

part proofs/calm

// While no dated closure is in force, each week is like the last. No leg then needs more than a
// day to get a fresh crew, a week to wait for its hours and a day to be sailed.
pub const allowance_per_leg = 9 * minutes_per_day

spec fn are_outside(closures: [Span], from: Int, until: Int) -> Bool {
  every closure in closures { closure.until <= from or until <= closure.from }
}

pub spec fn has_closures_of(closures: [Span], leg: Leg) -> Bool {
  (every closure in leg.to.closures { closures.has(closure) }) and every section in leg.sections {
    every closure in section.closures { closures.has(closure) }
  }
}

spec fn is_calm_for(leg: Leg, crew: Crew, from: Int, until: Int) -> Bool {
  are_outside(leg.to.closures, from, until)
    and (every section in leg.sections { are_outside(section.closures, from, until) })
    and (crew.worked is not some(worked)
      or worked.as_of <= from - minutes_per_day
      or until + minutes_per_day <= worked.as_of)
}

pub spec fn is_calm(legs: [Leg], crew: Crew, from: Int, until: Int) -> Bool {
  every leg in legs { is_calm_for(leg, crew, from, until) }
}

// Returns the start of a calm, which is a time after `now` with no dated closure and no earlier
// work, long enough for all the legs. If they can be sailed at all, they can be by its end.
pub fn calm_from(legs: [Leg], crew: Crew, now: Minute) -> Minute {
  claim now <= result and is_calm(legs, crew, result, result + legs.size * allowance_per_leg)

  var closures = dated_closures(legs)
  closures.sort_by_int(closure => closure.from)

  length = legs.size * allowance_per_leg
  calm = first_gap(closures, now + minutes_per_day, length)
  if crew.worked is some(worked)
      and calm - minutes_per_day < worked.as_of < calm + length + minutes_per_day {
    return first_gap(closures, worked.as_of + minutes_per_day, length)
  }

  calm
}

pub fn dated_closures(legs: [Leg]) -> List<Span> {
  claim every leg in legs { has_closures_of(result, leg) }

  var closures = List<Span>()
  for leg in legs {
    for section in leg.sections { closures.extend(section.closures) }
    closures.extend(leg.to.closures)
  }

  closures
}

// The closures are in the order in which they start.
fn first_gap(closures: [Span], from: Minute, length: Int) -> Minute {
  proved require every later in 0..closures.size {
    every earlier in 0..later { closures[earlier].from <= closures[later].from }
  }

  claim from <= result and are_outside(closures, result, result + length)

  var start = from
  for closure in closures {
    if closure.from >= start + length { break }
    start = max(start, closure.until)
  }

  start
}
