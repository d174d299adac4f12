// Lists the safe departures for one leg alone, whatever its moorings' limits.
import ./clock { Minute, Span }
import ./crew { Crew }
import ./departures
import ./hours
import ./route { Leg, Section }
import ./safety {
  are_spaced_within, covers, entry_time, is_closed_for_good_before, is_open_throughout,
  is_safe_departure, misses_closures, nightfall,
}

// Returns the safe departures during `period` for one leg alone, in order, for a crew that has
// sailed no other leg on the day.
pub fn safe_departures(leg: Leg, crew: Crew, period: Span) -> List<Span> {
  claim terminates
  claim are_spaced_within(result, period)
  claim every window in result { window.until - 1 <= nightfall(crew, window.from) }
  claim every minute in period.from..period.until {
    covers(result, minute) == is_safe_departure(leg, crew, minute)
  }

  var windows = List<Span>(), searched = period.from
  while searched < period.until {
    invariant every window in windows { period.from <= window.from and window.until <= searched }
    invariant windows.size == 0
      or searched == period.until
      or not is_safe_departure(leg, crew, searched)

    from = departures.next_departure(leg, crew, searched) else break
    if from >= period.until { break }
    searched = min(from + slack(leg, crew, from) + 1, period.until)
    windows.push(Span { from, until: searched })
  }

  windows
}

// Returns how many minutes a safe departure can be put off, and stay safe all the while.
pub fn slack(leg: Leg, crew: Crew, departure: Minute) -> Int {
  proved require is_safe_departure(leg, crew, departure)

  claim result >= 0
  claim every later in departure..=departure + result { is_safe_departure(leg, crew, later) }
  claim not is_safe_departure(leg, crew, departure + result + 1)

  var spare = crew.minutes_until_night(departure) - leg.minutes(), entry = departure
  for index, section in leg.sections {
    invariant entry == entry_time(leg, index, departure)
    invariant 0 <= spare <= crew.minutes_until_night(departure) - leg.minutes()
    invariant every passed in 0..index {
      stays_passable(leg.sections[passed], entry_time(leg, passed, departure), spare)
    }

    invariant not is_safe_departure(leg, crew, departure + spare + 1)

    spare = section_slack(section, entry, spare)
    entry += section.minutes
  }

  spare
}

spec fn stays_passable(section: Section, entry: Int, spare: Int) -> Bool {
  until = entry + section.minutes + spare
  (every minute in entry..until { hours.is_open(section.hours, minute) })
    and (every closure in section.closures { closure.until <= entry or until <= closure.from })
    and not is_closed_for_good_before(section, until)
}

fn section_slack(section: Section, entry: Minute, at_most: Int) -> Int {
  proved require at_most >= 0
  proved require is_open_throughout(section, entry) and misses_closures(section, entry)

  claim 0 <= result <= at_most and stays_passable(section, entry, result)
  claim result == at_most
    or not (is_open_throughout(section, entry + result + 1)
      and misses_closures(section, entry + result + 1))

  exit = entry + section.minutes
  var until = hours.open_until(section.hours, exit, exit + at_most)
  for closure in section.closures {
    if closure.from >= exit { until = min(until, closure.from) }
  }

  if section.closed_from is some(from) { until = min(until, from) }
  until - exit
}
