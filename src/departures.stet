// Finds when a barge can leave a mooring and be sure of reaching the next.
import ./clock { Minute, Span, minutes_per_week }
import ./crew { Crew }
import ./hours { is_open }
import ./route { Leg, Section, duration }
import ./safety {
  ends_before_night, entry_time, has_endless_closure, is_closed_for_good_before, is_open_throughout,
  is_passable_unless_closed, is_safe_departure, keeps_hours, meets_no_closure, misses_closures,
}

// Returns the first safe departure from `from` on, however far off it is, if there is one.
pub fn next_departure(leg: Leg, crew: Crew, from: Minute) -> Minute? {
  claim if result is some(departure) {
    from <= departure
      and is_safe_departure(leg, crew, departure)
      and every earlier in from..departure { not is_safe_departure(leg, crew, earlier) }
  }

  claim if result is none {
    every departure: Minute {
      departure < from or not is_safe_departure(leg, crew, departure)
    }
  }

  claim if result is none and is_passable_unless_closed(leg, crew) { has_endless_closure(leg) }

  minutes = leg.minutes()
  if minutes > crew.daily_limit { return none }

  departure = try next_clear_run(leg, crew, from)
  if minutes <= crew.limit_on(crew.day_number(departure)) { return departure }

  // The crew has only worked on that one day, so any later one has room for the leg.
  next_clear_run(leg, crew, crew.next_morning(departure))
}

// Explains a leg that has run out of departures. Returns its places that are closed for good, or
// nothing if it couldn't be sailed even without its closures.
pub fn closed_places_to_blame(leg: Leg, crew: Crew) -> List<Section> {
  claim result
    == if is_passable_unless_closed(leg, crew) {
      leg.sections.filter(section => section.closed_from is not none)
    } else {
      []
    }

  // Any week will do, since the hours repeat.
  if leg.minutes() > crew.daily_limit or next_within_hours(leg, crew, 0) is none { return [] }
  leg.sections.filter(section => section.closed_from is not none)
}

spec fn is_clear_run(leg: Leg, crew: Crew, departure: Int) -> Bool {
  keeps_hours(leg, crew, departure) and meets_no_closure(leg, departure)
}

// Returns the first departure from `from` on that would be safe if the crew had no limit.
fn next_clear_run(leg: Leg, crew: Crew, from: Minute) -> Minute? {
  claim if result is some(departure) {
    from <= departure
      and is_clear_run(leg, crew, departure)
      and every earlier in from..departure { not is_clear_run(leg, crew, earlier) }
  }

  claim if result is none {
    every departure: Minute { departure < from or not is_clear_run(leg, crew, departure) }
  }

  claim if result is none and is_passable_unless_closed(leg, crew) { has_endless_closure(leg) }

  var candidate = from
  loop {
    // Each time around skips a dated closure, and the last of them has to end.
    decreases max(last_reopening(leg.sections) - candidate, 0)

    within_hours = try next_within_hours(leg, crew, candidate)
    candidate = try skip_closures(leg, within_hours)
    if candidate == within_hours { return candidate }
  }
}

// Hours repeat every week, so a leg that doesn't fit them in one week never will.
fn next_within_hours(leg: Leg, crew: Crew, from: Minute) -> Minute? {
  claim if result is some(departure) {
    from <= departure
      and keeps_hours(leg, crew, departure)
      and every earlier in from..departure { not keeps_hours(leg, crew, earlier) }
  }

  claim if result is none {
    every departure: Minute { not keeps_hours(leg, crew, departure) }
  }

  var candidate = from
  while candidate < from + minutes_per_week {
    later = skip_shut_hours(leg, crew, candidate)
    if later == candidate { return candidate }
    candidate = later
  }

  prove every departure: Minute { not keeps_hours(leg, crew, departure) } by {
    hours_repeat(leg, crew, departure, -(departure - from).floor_div(minutes_per_week))
  }

  none
}

// Returns `departure` if it keeps all the hours, and otherwise the next time that's worth trying.
fn skip_shut_hours(leg: Leg, crew: Crew, departure: Minute) -> Minute {
  claim departure <= result
  claim if result == departure { keeps_hours(leg, crew, departure) }
  claim every skipped in departure..result { not keeps_hours(leg, crew, skipped) }

  if leg.minutes() > crew.minutes_until_night(departure) { return crew.next_morning(departure) }

  var offset = 0
  for index, section in leg.sections {
    invariant offset == duration(leg.sections[..index])
    invariant every passed in 0..index {
      is_open_throughout(leg.sections[passed], entry_time(leg, passed, departure))
    }

    later = skip_shut_section(section, departure + offset) - offset
    if later > departure { return later }
    offset += section.minutes
  }

  departure
}

fn skip_shut_section(section: Section, entry: Minute) -> Minute {
  claim entry <= result
  claim if result == entry { is_open_throughout(section, entry) }
  claim every skipped in entry..result { not is_open_throughout(section, skipped) }

  exit = entry + section.minutes
  shuts = hours.open_until(section.hours, entry, exit)
  if shuts == exit { return entry }

  // Any passage that starts before it reopens would still take in a minute when it's shut.
  hours.shut_until(section.hours, shuts)
}

// Returns `departure` if it meets no closure, and otherwise the next time that's worth trying, or
// none if it's already too late to get past a place that closes for good.
fn skip_closures(leg: Leg, departure: Minute) -> Minute? {
  claim if result is some(next) {
    departure <= next
      and (if next == departure {
        meets_no_closure(leg, departure)
      } else {
        next <= last_reopening(leg.sections)
      })
      and every skipped in departure..next { not meets_no_closure(leg, skipped) }
  }

  claim if result is none {
    has_endless_closure(leg)
      and every later: Minute { later < departure or not meets_no_closure(leg, later) }
  }

  var offset = 0
  for section in leg.sections {
    entry = departure + offset
    if section.closed_from is some(from) and from < entry + section.minutes { return none }
    later = skip_closed_section(section, entry) - offset
    if later > departure { return later }
    offset += section.minutes
  }

  departure
}

fn skip_closed_section(section: Section, entry: Minute) -> Minute {
  proved require not is_closed_for_good_before(section, entry + section.minutes)

  claim entry <= result
  claim if result == entry { misses_closures(section, entry) }
  claim every skipped in entry..result { not misses_closures(section, skipped) }

  exit = entry + section.minutes
  closure =
    section.closures.first_where(each => each.from < exit and entry < each.until) else return entry
  closure.until
}

// No dated closure of any of these sections goes on past this time.
spec fn last_reopening(sections: [Section]) -> Int {
  claim every section in sections { last_end(section.closures) <= result }

  last = sections.last() else return 0
  max(last_reopening(sections[..sections.size - 1]), last_end(last.closures))
}

spec fn last_end(closures: [Span]) -> Int {
  claim every closure in closures { closure.until <= result }

  last = closures.last() else return 0
  max(last_end(closures[..closures.size - 1]), last.until)
}

pub proof fn hours_repeat(leg: Leg, crew: Crew, departure: Int, weeks: Int) {
  claim if keeps_hours(leg, crew, departure) {
    keeps_hours(leg, crew, departure + weeks * minutes_per_week)
  }

  if keeps_hours(leg, crew, departure) {
    prove every index, section in leg.sections {
      is_open_throughout(section, entry_time(leg, index, departure + weeks * minutes_per_week))
    } by {
      openings_repeat(section, entry_time(leg, index, departure), weeks)
    }
  }
}

proof fn openings_repeat(section: Section, entry: Int, weeks: Int) {
  require is_open_throughout(section, entry)

  claim is_open_throughout(section, entry + weeks * minutes_per_week)

  shift = weeks * minutes_per_week
  prove every minute in entry + shift..entry + shift + section.minutes {
    is_open(section.hours, minute)
  }
}
