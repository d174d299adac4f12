// Lists the windows in which a barge can leave a mooring and be sure of reaching a free one.
import ./clock { Minute, Span }
import ./crew { Crew }
import ./departures
import ./hours
import ./route { Leg, Section }
import ./safety {
  entry_time, is_closed_for_good_before, is_open_throughout, is_safe_departure, misses_closures,
}
import ./stays
import ./stretch { Moored }

pub spec fn covers(windows: [Span], minute: Int) -> Bool {
  any window in windows { window.from <= minute < window.until }
}

// Returns each leg's departures during `period` from which the barge can reach the end of that
// leg's stretch, for a crew that has sailed no earlier leg on the day.
pub fn route_windows(legs: [Leg], crew: Crew, period: Span) -> List<List<Span>> {
  var listed = List<List<Span>>(), first = 0
  for index, leg in legs {
    if not leg.to.is_free() and index + 1 < legs.size { continue }
    if first == index {
      listed.push(departure_windows(leg, crew, period))
    } else {
      listed.append(stretch_windows(legs[first..=index], crew, period))
    }

    first = index + 1
  }

  listed
}

// Leaving at any of these minutes gets the barge to the end of its stretch. It takes `work` minutes
// of that day's limit, if the crew stops for the night as soon as it can.
data Chance { from: Minute, until: Minute, work: Int }

// Works back from the last leg, since each leg's chances follow from those of the next.
fn stretch_windows(legs: [Leg], crew: Crew, period: Span) -> List<List<Span>> {
  days = Span { from: period.from, until: crew.next_morning(period.until - 1) }
  last = legs.size - 1
  var chances = departure_windows(legs[last], crew, days)
    .map(window => Chance { from: window.from, until: window.until, work: legs[last].minutes() })
  var listed = List.filled(legs.size, List<Span>())
  listed[last] = joined(chances, period.until)

  // Of the chances after those days, only a leg's first matters. Each search for it carries on from
  // the one before, since an extra leg at the start can't bring any other forward.
  var later = List.filled(legs.size, days.until), has_later = true
  for next in reverse 1..legs.size {
    has_later = has_later
      and stretch.hold_back(legs[next..], crew, Moored { since: days.until }, edit later[next..])
        is not none
    if has_later {
      chances.push(Chance { from: later[next], until: later[next] + 1, work: 0 })
    }

    chances = chances_before(legs[next - 1], crew, days, chances)
    listed[next - 1] = joined(chances, period.until)
  }

  listed
}

// Returns a leg's chances during `days`, given those of the next leg.
fn chances_before(leg: Leg, crew: Crew, days: Span, onward: [Chance]) -> List<Chance> {
  // When the barge can first arrive and wait for each of them.
  arrivals = onward.map(chance => stays.first_arrival(leg.to, crew, days.from, chance.from))

  var chances = List<Chance>(), searched = days.from
  while searched < days.until {
    from = departures.next_departure(leg, crew, searched) else break
    if from >= days.until { break }
    (until, needed) = outlook(leg, crew, onward, arrivals, from)
    searched = until

    work = needed else continue
    if chances.last() is some(before) and before.until == from and before.work == work {
      chances[chances.size - 1].until = until
    } else {
      chances.push(Chance { from, until, work })
    }
  }

  chances
}

// Returns the day's work that a safe departure leads to, or none if it strands the barge, and a
// time until which the same holds for later ones.
fn outlook(
  leg: Leg,
  crew: Crew,
  onward: [Chance],
  arrivals: [Minute],
  departure: Minute,
) -> (Minute, Int?) {
  minutes = leg.minutes()
  arrival = departure + minutes
  var until = departure + slack(leg, crew, departure) + 1

  // The last chance that the barge may wait for is the one that leaves the least to do that day.
  in_reach = arrivals.partition_point(first => first <= arrival)
  if in_reach < arrivals.size { until = min(until, arrivals[in_reach] - minutes) }
  if in_reach == 0 or onward[in_reach - 1].until <= arrival { return (until, none) }

  best = onward[in_reach - 1]
  day = crew.day_number(departure)
  work = minutes + if crew.day_number(best.from) == day { best.work } else { 0 }
  (min(until, best.until - minutes), if work <= crew.limit_on(day) { work } else { none })
}

// Makes one window of each unbroken run of chances before `end`.
fn joined(chances: [Chance], end: Minute) -> List<Span> {
  var windows = List<Span>()
  for chance in chances {
    if chance.from >= end { break }
    until = min(chance.until, end)
    if windows.last()?.until == chance.from {
      windows[windows.size - 1].until = until
    } else {
      windows.push(Span { from: chance.from, until })
    }
  }

  windows
}

// Returns the safe departures during `period` for one leg alone, in order, for a crew that has
// sailed no other leg on the day.
pub fn departure_windows(leg: Leg, crew: Crew, period: Span) -> List<Span> {
  claim terminates
  claim every window in result { period.from <= window.from and window.until <= period.until }
  claim every minute in period.from..period.until {
    covers(result, minute) == is_safe_departure(leg, crew, minute)
  }

  // With a gap between each window and the next, only one list covers those minutes.
  claim every index in 1..result.size { result[index - 1].until < result[index].from }

  var windows = List<Span>(), searched = period.from
  while searched < period.until {
    invariant every window in windows { period.from <= window.from and window.until <= searched }
    invariant windows.size == 0
      or searched == period.until
      or not is_safe_departure(leg, crew, searched)

    from = departures.next_departure(leg, crew, searched) else break
    if from >= period.until { break }
    searched = min(from + slack(leg, crew, from) + 1, period.until)
    windows.push(Span { from, until: searched })
  }

  windows
}

// Returns how many minutes a safe departure can be put off, and stay safe all the while.
fn slack(leg: Leg, crew: Crew, departure: Minute) -> Int {
  proved require is_safe_departure(leg, crew, departure)

  claim result >= 0
  claim every later in departure..=departure + result { is_safe_departure(leg, crew, later) }
  claim not is_safe_departure(leg, crew, departure + result + 1)

  var spare = crew.minutes_until_night(departure) - leg.minutes(), entry = departure
  for index, section in leg.sections {
    invariant entry == entry_time(leg, index, departure)
    invariant 0 <= spare <= crew.minutes_until_night(departure) - leg.minutes()
    invariant every passed in 0..index {
      stays_passable(leg.sections[passed], entry_time(leg, passed, departure), spare)
    }

    invariant not is_safe_departure(leg, crew, departure + spare + 1)

    spare = section_slack(section, entry, spare)
    entry += section.minutes
  }

  spare
}

spec fn stays_passable(section: Section, entry: Int, spare: Int) -> Bool {
  until = entry + section.minutes + spare
  (every minute in entry..until { hours.is_open(section.hours, minute) })
    and (every closure in section.closures { closure.until <= entry or until <= closure.from })
    and not is_closed_for_good_before(section, until)
}

fn section_slack(section: Section, entry: Minute, at_most: Int) -> Int {
  proved require at_most >= 0
  proved require is_open_throughout(section, entry) and misses_closures(section, entry)

  claim 0 <= result <= at_most and stays_passable(section, entry, result)
  claim result == at_most
    or not (is_open_throughout(section, entry + result + 1)
      and misses_closures(section, entry + result + 1))

  exit = entry + section.minutes
  var until = hours.open_until(section.hours, exit, exit + at_most)
  for closure in section.closures {
    if closure.from >= exit { until = min(until, closure.from) }
  }

  if section.closed_from is some(from) { until = min(until, from) }
  until - exit
}
