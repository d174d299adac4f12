// What a mooring's limits allow.
import ./clock { Minute }
import ./crew { Crew }
import ./route { Mooring }
import ./safety { is_allowed_stay }

// Returns the first time from `from` on at which a barge may arrive and stay until `departure`.
pub fn first_arrival(mooring: Mooring, crew: Crew, from: Minute, departure: Minute) -> Minute {
  claim from <= result <= max(from, departure)
  claim every arrival: Minute {
    arrival < from or is_allowed_stay(mooring, crew, arrival, departure) == (result <= arrival)
  }

  var first = from
  if not mooring.overnight { first = max(first, crew.morning(departure)) }
  if mooring.max_stay is some(longest) { first = max(first, departure - longest) }
  if mooring.closed_from is some(closes) and closes < departure { first = max(first, departure) }
  for closure in mooring.closures {
    if closure.from < departure { first = max(first, min(closure.until, departure)) }
  }

  first
}

// Returns the last time up to `until` at which a barge that's there from `arrival` may leave.
pub fn last_departure(mooring: Mooring, crew: Crew, arrival: Minute, until: Minute) -> Minute {
  claim every departure in arrival..=until {
    is_allowed_stay(mooring, crew, arrival, departure) == (departure <= result)
  }

  var last = until
  if not mooring.overnight { last = min(last, crew.next_morning(arrival) - 1) }
  if mooring.max_stay is some(longest) { last = min(last, arrival + longest) }
  if mooring.closed_from is some(closes) { last = min(last, max(closes, arrival)) }
  for closure in mooring.closures {
    if arrival < closure.until { last = min(last, max(closure.from, arrival)) }
  }

  last
}

// A barge that's at the mooring at `from` may lie there until `departure`.
pub fn is_allowed(mooring: Mooring, crew: Crew, from: Minute, departure: Minute) -> Bool {
  claim result == is_allowed_stay(mooring, crew, from, departure)
  claim if mooring.is_free_from(from) { result }

  first_arrival(mooring, crew, from, departure) == from
}
