// What "safe" means, for a departure, a stay, a schedule and a window. The claims of the other
// modules are stated in these terms, and none of this runs.
import ./clock { Minute, Span, minutes_per_day }
import ./crew { Crew }
import ./hours { is_open }
import ./route { Leg, Mooring, Section, duration }

pub spec fn is_open_throughout(section: Section, entry: Int) -> Bool {
  every minute in entry..entry + section.minutes { is_open(section.hours, minute) }
}

pub spec fn is_closed_for_good_before(section: Section, minute: Int) -> Bool {
  section.closed_from is some(from) and from < minute
}

pub spec fn misses_closures(section: Section, entry: Int) -> Bool {
  exit = entry + section.minutes
  (every closure in section.closures { closure.until <= entry or exit <= closure.from })
    and not is_closed_for_good_before(section, exit)
}

// A barge can't stop or slow down on a leg, so its departure settles when it reaches each section.
pub spec fn entry_time(leg: Leg, index: Int, departure: Int) -> Int {
  departure + duration(leg.sections.first_items(index))
}

pub spec fn sailing_day(crew: Crew, minute: Int) -> Int {
  (minute - crew.day.start).floor_div(minutes_per_day)
}

// When the minute's sailing day ends. During the night, that's in the past.
pub spec fn nightfall(crew: Crew, minute: Int) -> Int {
  sailing_day(crew, minute) * minutes_per_day + crew.day.start + crew.day.minutes
}

// The crew may add these minutes to what it had already worked on that sailing day. Once it has
// reached its limit or gone past it, it may add none.
pub spec fn is_within_limit(crew: Crew, day: Int, minutes: Int) -> Bool {
  earlier = if crew.worked is some(worked) and sailing_day(crew, worked.as_of) == day {
    worked.minutes
  } else {
    0
  }

  minutes <= 0 or earlier + minutes <= crew.daily_limit
}

pub spec fn ends_before_night(leg: Leg, crew: Crew, departure: Int) -> Bool {
  departure + duration(leg.sections) <= nightfall(crew, departure)
}

// The part of safety that repeats every week.
pub spec fn keeps_hours(leg: Leg, crew: Crew, departure: Int) -> Bool {
  ends_before_night(leg, crew, departure) and every index, section in leg.sections {
    is_open_throughout(section, entry_time(leg, index, departure))
  }
}

pub spec fn meets_no_closure(leg: Leg, departure: Int) -> Bool {
  every index, section in leg.sections {
    misses_closures(section, entry_time(leg, index, departure))
  }
}

// A crew that has sailed no other leg that day can leave then, and reach the next mooring.
pub spec fn is_safe_departure(leg: Leg, crew: Crew, departure: Int) -> Bool {
  is_within_limit(crew, sailing_day(crew, departure), duration(leg.sections))
    and keeps_hours(leg, crew, departure)
    and meets_no_closure(leg, departure)
}

// A fresh crew could sail the leg at some time, if it had no closures.
pub spec fn is_passable_unless_closed(leg: Leg, crew: Crew) -> Bool {
  duration(leg.sections) <= crew.daily_limit
    and any departure: Minute { keeps_hours(leg, crew, departure) }
}

pub spec fn has_endless_closure(leg: Leg) -> Bool {
  any section in leg.sections { section.closed_from is not none }
}

// A barge that sails straight past a mooring makes no stay there.
pub spec fn is_allowed_stay(mooring: Mooring, crew: Crew, from: Int, until: Int) -> Bool {
  if until <= from { return true }
  (mooring.overnight or sailing_day(crew, from) == sailing_day(crew, until))
    and (mooring.max_stay is not some(longest) or until - from <= longest)
    and (every closure in mooring.closures { closure.until <= from or until <= closure.from })
    and (mooring.closed_from is not some(closes) or until <= closes)
}

// A schedule has a departure for each leg. This is when the barge has sailed all of those given.
pub spec fn moored_at(legs: [Leg], ready: Int, departures: [Int]) -> Int {
  done = departures.size
  if 0 < done <= legs.size {
    departures[done - 1] + duration(legs[done - 1].sections)
  } else {
    ready
  }
}

// The minutes that those departures have the crew sailing and locking on one sailing day.
pub spec fn minutes_worked(legs: [Leg], crew: Crew, departures: [Int], day: Int) -> Int {
  claim result >= 0

  if not 0 < departures.size <= legs.size { return 0 }
  last = departures.size - 1
  is_on_day = sailing_day(crew, departures[last]) == day
  minutes_worked(legs, crew, departures[..last], day)
    + if is_on_day { duration(legs[last].sections) } else { 0 }
}

// The departures are safe for as many of the legs as they cover, if the moorings' limits are
// lifted.
pub spec fn is_safe_so_far(legs: [Leg], crew: Crew, ready: Int, departures: [Int]) -> Bool {
  departures.size <= legs.size
    and (every index, departure in departures {
      moored_at(legs, ready, departures[..index]) <= departure
        and is_safe_departure(legs[index], crew, departure)
    })
    and every day: Int {
      is_within_limit(crew, day, minutes_worked(legs, crew, departures, day))
    }
}

// The stay before each of the first `count` departures is allowed. The first runs from `ready`.
pub spec fn keeps_limits(
  legs: [Leg],
  crew: Crew,
  ready: Int,
  departures: [Int],
  count: Int,
) -> Bool {
  count <= departures.size <= legs.size
    and (count <= 0 or is_allowed_stay(legs[0].from, crew, ready, departures[0]))
    and every index in 1..count {
      arrival = departures[index - 1] + duration(legs[index - 1].sections)
      is_allowed_stay(legs[index - 1].to, crew, arrival, departures[index])
    }
}

pub spec fn is_safe_schedule(legs: [Leg], crew: Crew, ready: Int, departures: [Int]) -> Bool {
  departures.size == legs.size
    and is_safe_so_far(legs, crew, ready, departures)
    and keeps_limits(legs, crew, ready, departures, legs.size)
}

pub spec fn arrival_by(legs: [Leg], departures: [Int]) -> Int { moored_at(legs, 0, departures) }

pub spec fn covers(windows: [Span], minute: Int) -> Bool {
  any window in windows { window.from <= minute < window.until }
}

// A crew that has sailed no other leg that day can leave then, and safely sail all the legs.
pub spec fn can_set_out(legs: [Leg], crew: Crew, minute: Int) -> Bool {
  any times: List<Minute> {
    times.size > 0 and times[0] == minute and is_safe_schedule(legs, crew, minute, times)
  }
}

// With a gap between each window and the next, only one list covers the same minutes.
pub spec fn are_spaced_within(windows: [Span], period: Span) -> Bool {
  (every window in windows { period.from <= window.from and window.until <= period.until })
    and every index in 1..windows.size { windows[index - 1].until < windows[index].from }
}

pub spec fn are_the_windows(windows: [Span], legs: [Leg], crew: Crew, period: Span) -> Bool {
  are_spaced_within(windows, period) and every minute in period.from..period.until {
    covers(windows, minute) == can_set_out(legs, crew, minute)
  }
}

// These are for a barge that's at the first mooring from the start of the period, so it has to be
// allowed to stay there until it leaves, just as in a plan.
pub spec fn are_the_first_windows(windows: [Span], legs: [Leg], crew: Crew, period: Span) -> Bool {
  legs.size > 0
    and are_spaced_within(windows, period)
    and every minute in period.from..period.until {
      may_wait = is_allowed_stay(legs[0].from, crew, period.from, minute)
      covers(windows, minute) == (may_wait and can_set_out(legs, crew, minute))
    }
}
