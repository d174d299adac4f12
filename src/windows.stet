// Lists the windows in which a barge can leave a mooring and be sure of reaching a free one.
import ./clock { Minute, Span }
import ./crew { Crew }
import ./departures
import ./hours
import ./route { Leg, Mooring, Section, duration, is_unlimited, stretch_end }
import ./safety {
  entry_time, is_allowed_stay, is_closed_for_good_before, is_open_throughout, is_safe_departure,
  is_safe_schedule, misses_closures, nightfall, sailing_day,
}
import ./schedule
import ./stays
import ./stretch
import ./ways { Moored, carried, fits_in_list, has_way, is_lower_bound, is_way, may_leave }

part proofs/windows

pub spec fn covers(windows: [Span], minute: Int) -> Bool {
  any window in windows { window.from <= minute < window.until }
}

// A crew that has sailed no other leg that day can leave then, and safely sail all the legs.
pub spec fn can_set_out(legs: [Leg], crew: Crew, minute: Int) -> Bool {
  any times: List<Minute> {
    times.size > 0 and times[0] == minute and is_safe_schedule(legs, crew, minute, times)
  }
}

// With a gap between each window and the next, only one list covers the same minutes.
pub spec fn are_spaced_within(windows: [Span], period: Span) -> Bool {
  (every window in windows { period.from <= window.from and window.until <= period.until })
    and every index in 1..windows.size { windows[index - 1].until < windows[index].from }
}

pub spec fn are_the_windows(windows: [Span], legs: [Leg], crew: Crew, period: Span) -> Bool {
  are_spaced_within(windows, period) and every minute in period.from..period.until {
    covers(windows, minute) == can_set_out(legs, crew, minute)
  }
}

// These are for a barge that's at the first mooring from the start of the period, so it has to be
// allowed to stay there until it leaves, just as in a plan.
pub spec fn are_the_first_windows(windows: [Span], legs: [Leg], crew: Crew, period: Span) -> Bool {
  legs.size > 0
    and are_spaced_within(windows, period)
    and every minute in period.from..period.until {
      may_wait = is_allowed_stay(legs[0].from, crew, period.from, minute)
      covers(windows, minute) == (may_wait and can_set_out(legs, crew, minute))
    }
}

// Returns each leg's departures during `period` from which the barge can reach the end of that
// leg's stretch, for a crew that has sailed no earlier leg on the day. The barge is ready at the
// start of the period, and has to be allowed to stay where it is until the first leg's.
pub fn route_windows(legs: [Leg], crew: Crew, period: Span) -> List<List<Span>> {
  proved require legs.last() is not some(last) or is_unlimited(last.to, period.from)

  claim terminates
  claim result.size == legs.size and every index, windows in result {
    ahead = legs[index..stretch_end(legs, period.from, index)]
    if index == 0 {
      are_the_first_windows(windows, ahead, crew, period)
    } else {
      are_the_windows(windows, ahead, crew, period)
    }
  }

  // No window strands the barge, since each leads to a mooring where it may lie as long as it
  // likes.
  claim every index in 0..legs.size {
    is_unlimited(legs[stretch_end(legs, period.from, index) - 1].to, period.from)
  }

  var listed = List<List<Span>>(), first = 0
  for index, leg in legs {
    invariant listed.size == first <= index and (first == index or index < legs.size)
    invariant every earlier in first..index {
      stretch_end(legs, period.from, earlier) == stretch_end(legs, period.from, index)
    }

    invariant every done, windows in listed {
      are_the_windows(windows, legs[done..stretch_end(legs, period.from, done)], crew, period)
    }

    if not leg.to.is_free_from(period.from) { continue }
    if first == index {
      proof one_leg_sets_out(legs[index..=index], crew)
      listed.push(safe_departures(leg, crew, period))
    } else {
      listed.append(stretch_windows(legs[first..=index], crew, period))
    }

    first = index + 1
  }

  if legs.size > 0 {
    listed[0] = within_stay(listed[0], legs[0].from, crew, period)
  }

  listed
}

// Does the same for one leg.
pub fn departure_windows(leg: Leg, crew: Crew, period: Span) -> List<Span> {
  proved require is_unlimited(leg.to, period.from)

  claim terminates
  claim are_the_first_windows(result, [leg], crew, period)

  proof one_leg_sets_out([leg], crew)
  within_stay(safe_departures(leg, crew, period), leg.from, crew, period)
}

// Keeps the minutes that a barge may wait for, if it's at the mooring from the start of the period.
fn within_stay(windows: [Span], mooring: Mooring, crew: Crew, period: Span) -> List<Span> {
  proved require are_spaced_within(windows, period)

  claim are_spaced_within(result, period)
  claim every minute in period.from..period.until {
    covers(result, minute)
      == (covers(windows, minute) and is_allowed_stay(mooring, crew, period.from, minute))
  }

  last = stays.last_departure(mooring, crew, period.from, period.until - 1)
  var kept = List<Span>()
  for window in windows {
    if window.from <= last {
      kept.push(Span { from: window.from, until: min(window.until, last + 1) })
    }
  }

  kept
}

// Leaving at any of these minutes gets the barge to the end of its stretch. It takes `work` minutes
// of that day's limit, if the crew stops for the night as soon as it can.
data Chance { from: Minute, until: Minute, work: Int } where from < until

// Works back from the last leg, since each leg's chances follow from those of the next.
fn stretch_windows(legs: [Leg], crew: Crew, period: Span) -> List<List<Span>> {
  proved require legs.size > 0

  claim result.size == legs.size
  claim every index, windows in result { are_the_windows(windows, legs[index..], crew, period) }

  days = Span { from: period.from, until: crew.next_morning(period.until - 1) }
  last = legs.size - 1
  var chances = last_chances(legs[last], crew, days)
  var listed = List.filled(legs.size, List<Span>())
  listed[last] = joined(chances, period.until)
  proof joined_are_the_windows(legs[last..], crew, period, days, chances, listed[last])

  // Of the chances after those days, only a leg's first matters. Each search for it carries on from
  // the one before, since an extra leg at the start can't bring any other forward.
  var later = List.filled(legs.size, days.until), has_later = true
  for next in reverse 1..legs.size {
    // These are the chances of the earliest leg that's done.
    invariant are_the_chances(chances, legs[next - 1..], crew, days.from, days.until)
    invariant every index in 0..next { later[index] == days.until }
    invariant has_later or (next < legs.size and not has_way(legs[next..], crew, days.until, 0))

    proof extra_leg_is_no_help(legs[next..], crew, days.until, later[next..])
    has_later = has_later
      and stretch.hold_back(legs[next..], crew, Moored { since: days.until }, edit later[next..])
        is not none
    if has_later {
      first = Chance { from: later[next], until: later[next] + 1, work: 0 }
      proof first_later_is_enough(legs[next..], crew, days, chances, later[next..], first)
      chances.push(first)
    } else {
      proof no_later_is_needed(legs[next..], crew, days, chances)
    }

    chances = chances_before(legs[next - 1..], crew, days, chances)
    listed[next - 1] = joined(chances, period.until)
    proof joined_are_the_windows(legs[next - 1..], crew, period, days, chances, listed[next - 1])
  }

  listed
}

fn last_chances(leg: Leg, crew: Crew, days: Span) -> List<Chance> {
  claim are_the_chances(result, [leg], crew, days.from, days.until)

  safe_departures(leg, crew, days)
    .map(window => Chance { from: window.from, until: window.until, work: leg.minutes() })
}

// Returns the first leg's chances during `days`, given those of the next.
fn chances_before(legs: [Leg], crew: Crew, days: Span, onward: [Chance]) -> List<Chance> {
  proved require legs.size > 1 and is_onward(onward, legs[1..], crew, days)

  claim are_the_chances(result, legs, crew, days.from, days.until)

  // When the barge can first arrive and wait for each of them.
  arrivals = onward.map(chance => stays.first_arrival(legs[0].to, crew, days.from, chance.from))

  var chances = List<Chance>(), searched = days.from
  while searched < days.until {
    decreases days.until - searched

    from = departures.next_departure(legs[0], crew, searched) else break
    if from >= days.until { break }
    (until, needed) = outlook(legs, crew, days, onward, arrivals, from)
    searched = until

    work = needed else continue
    if chances.last() is some(before) and before.until == from and before.work == work {
      chances[chances.size - 1].until = until
    } else {
      chances.push(Chance { from, until, work })
    }
  }

  chances
}

// Returns the day's work that a safe departure leads to, or none if it strands the barge, and a
// time until which the same holds for later ones.
fn outlook(
  legs: [Leg],
  crew: Crew,
  days: Span,
  onward: [Chance],
  arrivals: [Minute],
  departure: Minute,
) -> (Minute, Int?) {
  proved require legs.size > 1 and is_onward(onward, legs[1..], crew, days)
  proved require are_first_arrivals(arrivals, onward, legs[0], crew, days.from)
  proved require days.from <= departure < days.until and is_safe_departure(legs[0], crew, departure)

  claim departure < result.0 <= min(nightfall(crew, departure) + 1, days.until)
  claim every minute in departure..result.0 {
    if result.1 is some(work) {
      needs(legs, crew, minute, work)
    } else {
      not can_finish(legs, crew, minute, 0)
    }
  }

  minutes = legs[0].minutes()
  arrival = departure + minutes
  var until = departure + slack(legs[0], crew, departure) + 1
  proof window_ends_by_night(legs[0], crew, days, departure, until)

  // The last chance that the barge may wait for is the one that leaves the least to do that day.
  in_reach = arrivals.partition_point(first => first <= arrival)
  if in_reach < arrivals.size { until = min(until, arrivals[in_reach] - minutes) }

  if in_reach == 0 or onward[in_reach - 1].until <= arrival {
    prove every minute in departure..until { not can_finish(legs, crew, minute, 0) } by {
      none_in_reach_strands(legs, crew, days, onward, minute, in_reach)
    }

    return (until, none)
  }

  best = onward[in_reach - 1]
  until = min(until, best.until - minutes)
  day = crew.day_number(departure)
  work = minutes + if crew.day_number(best.from) == day { best.work } else { 0 }
  prove crew.limit_on(day) == limit_at(crew, departure)
  prove work == minutes + carried(crew, departure, best.work, best.from)
  prove every minute in departure..until {
    if work <= limit_at(crew, departure) {
      needs(legs, crew, minute, work)
    } else {
      not can_finish(legs, crew, minute, 0)
    }
  } by {
    last_in_reach_is_best(legs, crew, days, onward, minute, in_reach, work)
  }

  (until, if work <= crew.limit_on(day) { work } else { none })
}

// Makes one window of each unbroken run of chances before `end`.
fn joined(chances: [Chance], end: Minute) -> List<Span> {
  proved require are_in_order(chances)

  claim is_joined_up(result, chances, end)

  var windows = List<Span>()
  for index, chance in chances {
    invariant windows.size == 0
      or (index > 0 and windows[windows.size - 1].until <= chances[index - 1].until)

    if chance.from >= end { break }
    until = min(chance.until, end)
    if windows.last()?.until == chance.from {
      windows[windows.size - 1].until = until
    } else {
      windows.push(Span { from: chance.from, until })
    }
  }

  windows
}

// Returns the safe departures during `period` for one leg alone, in order, for a crew that has
// sailed no other leg on the day.
fn safe_departures(leg: Leg, crew: Crew, period: Span) -> List<Span> {
  claim terminates
  claim every window in result { period.from <= window.from and window.until <= period.until }
  claim every window in result { window.until - 1 <= nightfall(crew, window.from) }
  claim every minute in period.from..period.until {
    covers(result, minute) == is_safe_departure(leg, crew, minute)
  }

  // With a gap between each window and the next, only one list covers those minutes.
  claim every index in 1..result.size { result[index - 1].until < result[index].from }

  var windows = List<Span>(), searched = period.from
  while searched < period.until {
    invariant every window in windows { period.from <= window.from and window.until <= searched }
    invariant windows.size == 0
      or searched == period.until
      or not is_safe_departure(leg, crew, searched)

    from = departures.next_departure(leg, crew, searched) else break
    if from >= period.until { break }
    searched = min(from + slack(leg, crew, from) + 1, period.until)
    windows.push(Span { from, until: searched })
  }

  windows
}

// Returns how many minutes a safe departure can be put off, and stay safe all the while.
fn slack(leg: Leg, crew: Crew, departure: Minute) -> Int {
  proved require is_safe_departure(leg, crew, departure)

  claim result >= 0
  claim every later in departure..=departure + result { is_safe_departure(leg, crew, later) }
  claim not is_safe_departure(leg, crew, departure + result + 1)

  var spare = crew.minutes_until_night(departure) - leg.minutes(), entry = departure
  for index, section in leg.sections {
    invariant entry == entry_time(leg, index, departure)
    invariant 0 <= spare <= crew.minutes_until_night(departure) - leg.minutes()
    invariant every passed in 0..index {
      stays_passable(leg.sections[passed], entry_time(leg, passed, departure), spare)
    }

    invariant not is_safe_departure(leg, crew, departure + spare + 1)

    spare = section_slack(section, entry, spare)
    entry += section.minutes
  }

  spare
}

spec fn stays_passable(section: Section, entry: Int, spare: Int) -> Bool {
  until = entry + section.minutes + spare
  (every minute in entry..until { hours.is_open(section.hours, minute) })
    and (every closure in section.closures { closure.until <= entry or until <= closure.from })
    and not is_closed_for_good_before(section, until)
}

fn section_slack(section: Section, entry: Minute, at_most: Int) -> Int {
  proved require at_most >= 0
  proved require is_open_throughout(section, entry) and misses_closures(section, entry)

  claim 0 <= result <= at_most and stays_passable(section, entry, result)
  claim result == at_most
    or not (is_open_throughout(section, entry + result + 1)
      and misses_closures(section, entry + result + 1))

  exit = entry + section.minutes
  var until = hours.open_until(section.hours, exit, exit + at_most)
  for closure in section.closures {
    if closure.from >= exit { until = min(until, closure.from) }
  }

  if section.closed_from is some(from) { until = min(until, from) }
  until - exit
}
