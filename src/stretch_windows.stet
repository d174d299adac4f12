// Searches back through a stretch, for the departures on each leg that get the barge to its end.
import ./clock { Minute, Span }
import ./crew { Crew }
import ./departures
import ./leg_windows { safe_departures, slack }
import ./route { Leg, duration }
import ./safety {
  are_the_windows, can_set_out, covers, is_allowed_stay, is_safe_departure, is_safe_schedule,
  nightfall, sailing_day,
}
import ./schedule
import ./stays
import ./stretch
import ./ways { Moored, carried, fits_in_list, has_way, is_lower_bound, is_way, may_leave }

part proofs/stretch_windows

// Leaving at any of these minutes gets the barge to the end of its stretch. It takes `work` minutes
// of that day's limit, if the crew stops for the night as soon as it can.
data Chance { from: Minute, until: Minute, work: Int } where from < until

// Works back from the last leg, since each leg's chances follow from those of the next. The first
// leg's windows are those in `first_period`, which may end sooner than the others' `period`.
pub fn stretch_windows(
  legs: [Leg],
  crew: Crew,
  period: Span,
  first_period: Span,
) -> List<List<Span>> {
  proved require legs.size > 1
  proved require first_period.from == period.from and first_period.until <= period.until

  claim result.size == legs.size
  claim every index, windows in result {
    are_the_windows(windows, legs[index..], crew, if index == 0 { first_period } else { period })
  }

  days = Span { from: period.from, until: crew.next_morning(period.until - 1) }
  last = legs.size - 1
  var chances = last_chances(legs[last], crew, days)
  var listed = List.filled(legs.size, List<Span>())
  listed[last] = joined(chances, period.until)
  proof joined_are_the_windows(legs[last..], crew, period, days, chances, listed[last])

  // Of the chances after those days, only a leg's first matters. Each search for it carries on from
  // the one before, since an extra leg at the start can't bring any other forward.
  fresh = Moored { since: days.until }
  var later = List.filled(legs.size, days.until), has_later = true
  for next in reverse 1..legs.size {
    // These are the chances of the earliest leg that's done.
    invariant are_the_chances(chances, legs[next - 1..], crew, days.from, days.until)
    invariant every index in 0..next { later[index] == days.until }
    invariant has_later or (next < legs.size and not has_way(legs[next..], crew, fresh))

    proof extra_leg_is_no_help(legs[next..], crew, fresh, later[next..])
    has_later =
      has_later and stretch.hold_back(legs[next..], crew, fresh, edit later[next..]) is not none
    if has_later {
      first = Chance { from: later[next], until: later[next] + 1, work: 0 }
      proof first_later_is_enough(legs[next..], crew, days, chances, later[next..], first)
      chances.push(first)
    } else {
      proof no_later_is_needed(legs[next..], crew, days, chances)
    }

    chances = chances_before(legs[next - 1..], crew, days, chances)
    wanted = if next == 1 { first_period } else { period }
    listed[next - 1] = joined(chances, wanted.until)
    proof joined_are_the_windows(legs[next - 1..], crew, wanted, days, chances, listed[next - 1])
  }

  listed
}

fn last_chances(leg: Leg, crew: Crew, days: Span) -> List<Chance> {
  claim are_the_chances(result, [leg], crew, days.from, days.until)

  safe_departures(leg, crew, days)
    .map(window => Chance { from: window.from, until: window.until, work: leg.minutes() })
}

// Returns the first leg's chances during `days`, given those of the next.
fn chances_before(legs: [Leg], crew: Crew, days: Span, onward: [Chance]) -> List<Chance> {
  proved require legs.size > 1 and is_onward(onward, legs[1..], crew, days)

  claim are_the_chances(result, legs, crew, days.from, days.until)

  // When the barge can first arrive and wait for each of them.
  arrivals = onward.map(chance => stays.first_arrival(legs[0].to, crew, days.from, chance.from))

  var chances = List<Chance>(), searched = days.from
  while searched < days.until {
    decreases days.until - searched

    from = departures.next_departure(legs[0], crew, searched) else break
    if from >= days.until { break }
    Outlook { work: needed, until } = outlook(legs, crew, days, onward, arrivals, from)
    searched = until

    work = needed else continue
    if chances.last() is some(before) and before.until == from and before.work == work {
      chances[chances.size - 1].until = until
    } else {
      chances.push(Chance { from, until, work })
    }
  }

  chances
}

// What comes of a safe departure, and of each later one before `until`.
data Outlook {
  work: Int?,  // The day's work that it leads to, or none if it strands the barge.
  until: Minute,
}

fn outlook(
  legs: [Leg],
  crew: Crew,
  days: Span,
  onward: [Chance],
  arrivals: [Minute],
  departure: Minute,
) -> Outlook {
  proved require legs.size > 1 and is_onward(onward, legs[1..], crew, days)
  proved require are_first_arrivals(arrivals, onward, legs[0], crew, days.from)
  proved require days.from <= departure < days.until and is_safe_departure(legs[0], crew, departure)

  claim departure < result.until <= min(nightfall(crew, departure) + 1, days.until)
  claim every minute in departure..result.until {
    if result.work is some(work) {
      needs(legs, crew, minute, work)
    } else {
      not can_finish(legs, crew, minute, 0)
    }
  }

  minutes = legs[0].minutes()
  arrival = departure + minutes
  var until = departure + slack(legs[0], crew, departure) + 1
  proof window_ends_by_night(legs[0], crew, days, departure, until)

  // The last chance that the barge may wait for is the one that leaves the least to do that day.
  in_reach = arrivals.partition_point(first => first <= arrival)
  if in_reach < arrivals.size { until = min(until, arrivals[in_reach] - minutes) }

  if in_reach == 0 or onward[in_reach - 1].until <= arrival {
    prove every minute in departure..until { not can_finish(legs, crew, minute, 0) } by {
      none_in_reach_strands(legs, crew, days, onward, minute, in_reach)
    }

    return Outlook { work: none, until }
  }

  best = onward[in_reach - 1]
  until = min(until, best.until - minutes)
  day = crew.day_number(departure)
  work = minutes + if crew.day_number(best.from) == day { best.work } else { 0 }
  prove crew.limit_on(day) == limit_at(crew, departure)
  prove work == minutes + carried(crew, departure, best.work, best.from)
  prove every minute in departure..until {
    if work <= limit_at(crew, departure) {
      needs(legs, crew, minute, work)
    } else {
      not can_finish(legs, crew, minute, 0)
    }
  } by {
    last_in_reach_is_best(legs, crew, days, onward, minute, in_reach, work)
  }

  Outlook { work: if work <= crew.limit_on(day) { work } else { none }, until }
}

// Makes one window of each unbroken run of chances before `end`.
fn joined(chances: [Chance], end: Minute) -> List<Span> {
  proved require are_in_order(chances)

  claim is_joined_up(result, chances, end)

  var windows = List<Span>()
  for index, chance in chances {
    invariant windows.size == 0
      or (index > 0 and windows[windows.size - 1].until <= chances[index - 1].until)

    if chance.from >= end { break }
    until = min(chance.until, end)
    if windows.last()?.until == chance.from {
      windows[windows.size - 1].until = until
    } else {
      windows.push(Span { from: chance.from, until })
    }
  }

  windows
}
