// Proves that each leg's chances follow from those of the next.
part of stretch_windows

// A crew that has `worked` so long that day can leave then, and get through all the legs.
spec fn can_finish(legs: [Leg], crew: Crew, departure: Int, worked: Int) -> Bool {
  if legs.size == 0 or not may_leave(legs[0], crew, departure, worked, departure) { return false }
  minutes = duration(legs[0].sections)
  legs.size == 1 or any next: Minute {
    departure + minutes <= next
      and is_allowed_stay(legs[0].to, crew, departure + minutes, next)
      and can_finish(legs[1..], crew, next, carried(crew, departure, worked + minutes, next))
  }
}

// It can do so by leaving the next mooring at `next`.
spec fn can_go_on(legs: [Leg], crew: Crew, departure: Int, worked: Int, next: Int) -> Bool {
  if legs.size < 2 { return false }
  minutes = duration(legs[0].sections)
  departure + minutes <= next
    and is_allowed_stay(legs[0].to, crew, departure + minutes, next)
    and can_finish(legs[1..], crew, next, carried(crew, departure, worked + minutes, next))
}

proof fn less_work_is_no_harder(legs: [Leg], crew: Crew, departure: Int, worked: Int, less: Int) {
  require can_finish(legs, crew, departure, worked) and less <= worked

  claim can_finish(legs, crew, departure, less)

  minutes = duration(legs[0].sections)
  prove every next: Minute {
    if can_go_on(legs, crew, departure, worked, next) { can_finish(legs, crew, departure, less) }
  } by {
    less_work_is_no_harder(
      legs[1..],
      crew,
      next,
      carried(crew, departure, worked + minutes, next),
      carried(crew, departure, less + minutes, next),
    )
  }
}

// Of two chances on one day, the later never takes more of that day's limit. The barge either
// catches up with the earlier one, or stops for the night no further on.
proof fn later_is_no_harder(
  legs: [Leg],
  crew: Crew,
  departure: Int,
  worked: Int,
  later: Int,
  later_worked: Int,
) {
  require can_finish(legs, crew, departure, worked) and can_finish(legs, crew, later, later_worked)
  require departure <= later and sailing_day(crew, departure) == sailing_day(crew, later)

  claim can_finish(legs, crew, later, worked)

  minutes = duration(legs[0].sections)
  prove every next: Minute {
    if can_go_on(legs, crew, departure, worked, next) {
      every other: Minute {
        if can_go_on(legs, crew, later, later_worked, other) {
          can_finish(legs, crew, later, worked)
        }
      }
    }
  } by {
    prove every other: Minute {
      if can_go_on(legs, crew, later, later_worked, other) { can_finish(legs, crew, later, worked) }
    } by {
      if next < other and sailing_day(crew, other) == sailing_day(crew, later) {
        later_is_no_harder(legs[1..], crew, next, worked + minutes, other, later_worked + minutes)
      }
    }
  }
}

proof fn way_finishes(legs: [Leg], crew: Crew, since: Int, worked: Int, way: [Int]) {
  require legs.size > 0 and is_way(legs, crew, since, worked, way) and fits_in_list(way)

  claim way.size > 0
    and since <= way[0]
    and can_finish(legs, crew, way[0], carried(crew, since, worked, way[0]))

  minutes = duration(legs[0].sections)
  earlier = carried(crew, since, worked, way[0])
  if legs.size > 1 {
    way_finishes(legs[1..], crew, way[0] + minutes, earlier + minutes, way[1..])
  }
}

spec fn has_way_from(legs: [Leg], crew: Crew, since: Int, worked: Int, departure: Int) -> Bool {
  any way: List<Minute> {
    way.size > 0 and way[0] == departure and is_way(legs, crew, since, worked, way)
  }
}

proof fn finishing_has_way(legs: [Leg], crew: Crew, since: Int, worked: Int, departure: Int) {
  spec earlier = carried(crew, since, worked, departure)

  require since <= departure and can_finish(legs, crew, departure, earlier)
  require legs.size <= 1 << 48 and fits_in_list([departure])

  claim has_way_from(legs, crew, since, worked, departure)

  minutes = duration(legs[0].sections)
  prove every next: Minute {
    if can_go_on(legs, crew, departure, earlier, next) {
      has_way_from(legs, crew, since, worked, departure)
    }
  } by {
    finishing_has_way(legs[1..], crew, departure + minutes, earlier + minutes, next)
    prove every rest: List<Minute> {
      if rest.size > 0
          and rest[0] == next
          and is_way(legs[1..], crew, departure + minutes, earlier + minutes, rest) {
        has_way_from(legs, crew, since, worked, departure)
      }
    } by {
      prove ([departure] + rest)[1..] == rest
    }
  }
}

proof fn finishing_is_setting_out(legs: [Leg], crew: Crew, minute: Int) {
  require 0 < legs.size <= 1 << 48 and fits_in_list([minute])

  claim can_finish(legs, crew, minute, 0) == can_set_out(legs, crew, minute)

  prove every times: List<Minute> {
    if times.size > 0 and times[0] == minute {
      is_way(legs, crew, minute, 0, times) == is_safe_schedule(legs, crew, minute, times)
    }
  } by {
    schedule.way_is_schedule(legs, crew, minute, times)
  }

  prove every times: List<Minute> {
    if is_way(legs, crew, minute, 0, times) {
      times.size > 0 and can_finish(legs, crew, times[0], 0)
    }
  } by {
    way_finishes(legs, crew, minute, 0, times)
  }

  if can_finish(legs, crew, minute, 0) { finishing_has_way(legs, crew, minute, 0, minute) }
}

pub proof fn one_leg_sets_out(legs: [Leg], crew: Crew) {
  require legs.size == 1

  claim every minute: Minute {
    can_set_out(legs, crew, minute) == is_safe_departure(legs[0], crew, minute)
  } by {
    finishing_is_setting_out(legs, crew, minute)
  }
}

// How long the crew may work on the minute's sailing day.
spec fn limit_at(crew: Crew, minute: Int) -> Int {
  if crew.worked is some(worked) and sailing_day(crew, worked.as_of) == sailing_day(crew, minute) {
    return max(crew.daily_limit - worked.minutes, 0)
  }

  crew.daily_limit
}

// Leaving then takes exactly `work` minutes of that day's limit, at best.
spec fn needs(legs: [Leg], crew: Crew, minute: Int, work: Int) -> Bool {
  spare = limit_at(crew, minute) - work
  work >= 0
    and spare >= 0
    and can_finish(legs, crew, minute, 0)
    and can_finish(legs, crew, minute, spare)
    and not can_finish(legs, crew, minute, spare + 1)
}

spec fn are_in_order(chances: [Chance]) -> Bool {
  every later in 0..chances.size {
    every earlier in 0..later { chances[earlier].until <= chances[later].from }
  }
}

spec fn has_chance(chances: [Chance], minute: Int) -> Bool {
  any chance in chances { chance.from <= minute < chance.until }
}

spec fn is_chance(chance: Chance, legs: [Leg], crew: Crew) -> Bool {
  chance.until - 1 <= nightfall(crew, chance.from)
    and every minute in chance.from..chance.until { needs(legs, crew, minute, chance.work) }
}

// These are all the first leg's chances between the two times.
spec fn are_the_chances(chances: [Chance], legs: [Leg], crew: Crew, from: Int, until: Int) -> Bool {
  are_in_order(chances)
    and (every chance in chances {
      from <= chance.from and chance.until <= until and is_chance(chance, legs, crew)
    })
    and every minute in from..until {
      has_chance(chances, minute) or not can_finish(legs, crew, minute, 0)
    }
}

spec fn ends_at_dawn(days: Span, crew: Crew) -> Bool {
  days.until == sailing_day(crew, days.until) * clock.minutes_per_day + crew.day.start
}

// These are all its chances during `days`, and then its first one after them, if it has any.
spec fn is_onward(chances: [Chance], legs: [Leg], crew: Crew, days: Span) -> Bool {
  ends_at_dawn(days, crew)
    and are_in_order(chances)
    and (every chance in chances {
      if chance.from < days.until {
        is_chance(chance, legs, crew)
      } else {
        can_finish(legs, crew, chance.from, 0)
      }
    })
    and every minute: Minute {
      if days.from <= minute and can_finish(legs, crew, minute, 0) {
        any chance in chances {
          chance.from <= minute and (minute < chance.until or days.until <= chance.from)
        }
      }
    }
}

proof fn extra_leg_is_no_help(legs: [Leg], crew: Crew, fresh: Moored, times: [Int]) {
  require legs.size == times.size > 0 and times[0] == fresh.since and fresh.worked == 0
  require is_lower_bound(legs[1..], crew, fresh, times[1..])

  claim is_lower_bound(legs, crew, fresh, times)
  claim has_way(legs[1..], crew, fresh) or not has_way(legs, crew, fresh)

  prove every other: List<Minute> {
    if is_way(legs, crew, fresh.since, 0, other) {
      has_way(legs[1..], crew, fresh)
        and other.size == times.size
        and every index, time in times { time <= other[index] }
    }
  } by {
    minutes = duration(legs[0].sections)
    ways.way_suits_barge_ahead(
      legs[1..],
      crew,
      other[0] + minutes,
      minutes,
      other[1..],
      fresh.since,
      0,
    )
  }
}

proof fn first_later_is_enough(
  legs: [Leg],
  crew: Crew,
  days: Span,
  chances: [Chance],
  way: [Int],
  first: Chance,
) {
  require are_the_chances(chances, legs, crew, days.from, days.until) and ends_at_dawn(days, crew)
  require is_way(legs, crew, days.until, 0, way)
  require is_lower_bound(legs, crew, Moored { since: days.until }, way)
  require way.size > 0 and fits_in_list(way) and first.from == way[0]

  claim is_onward(chances + [first], legs, crew, days)

  way_finishes(legs, crew, days.until, 0, way)
  prove every minute: Minute {
    if days.until <= minute and can_finish(legs, crew, minute, 0) { way[0] <= minute }
  } by {
    finishing_has_way(legs, crew, days.until, 0, minute)
  }
}

proof fn no_later_is_needed(legs: [Leg], crew: Crew, days: Span, chances: [Chance]) {
  require are_the_chances(chances, legs, crew, days.from, days.until) and ends_at_dawn(days, crew)
  require legs.size <= 1 << 48 and not has_way(legs, crew, Moored { since: days.until })

  claim is_onward(chances, legs, crew, days)

  prove every minute: Minute {
    if days.until <= minute and can_finish(legs, crew, minute, 0) { false }
  } by {
    finishing_has_way(legs, crew, days.until, 0, minute)
  }
}

proof fn window_ends_by_night(leg: Leg, crew: Crew, days: Span, from: Int, until: Int) {
  require from < until and every minute in from..until { is_safe_departure(leg, crew, minute) }
  require from < days.until and ends_at_dawn(days, crew)

  claim until <= nightfall(crew, from) + 1 <= days.until
  claim every minute in from..until { sailing_day(crew, minute) == sailing_day(crew, from) }

  prove not is_safe_departure(leg, crew, nightfall(crew, from) + 1)
}

spec fn are_first_arrivals(
  arrivals: [Int],
  onward: [Chance],
  leg: Leg,
  crew: Crew,
  from: Int,
) -> Bool {
  arrivals.size == onward.size and every index, first in arrivals {
    every arrival: Minute {
      arrival < from
        or is_allowed_stay(leg.to, crew, arrival, onward[index].from) == (first <= arrival)
    }
  }
}

// A barge that safely leaves then may wait for the first `count` onward chances, and no others.
spec fn is_in_reach(
  legs: [Leg],
  crew: Crew,
  days: Span,
  onward: [Chance],
  departure: Int,
  count: Int,
) -> Bool {
  if legs.size < 2 or not 0 <= count <= onward.size { return false }
  arrival = departure + duration(legs[0].sections)
  days.from <= departure < days.until
    and is_safe_departure(legs[0], crew, departure)
    and (count == 0 or is_allowed_stay(legs[0].to, crew, arrival, onward[count - 1].from))
    and (count == onward.size or not is_allowed_stay(legs[0].to, crew, arrival, onward[count].from))
}

proof fn only_in_reach_goes_on(
  legs: [Leg],
  crew: Crew,
  days: Span,
  onward: [Chance],
  departure: Int,
  count: Int,
  worked: Int,
  next: Minute,
) {
  require is_in_reach(legs, crew, days, onward, departure, count)
    and is_onward(onward, legs[1..], crew, days)
  require worked >= 0 and can_go_on(legs, crew, departure, worked, next) and fits_in_list([next])

  claim count > 0 and (next < onward[count - 1].until or days.until <= onward[count - 1].from)

  minutes = duration(legs[0].sections)
  less_work_is_no_harder(legs[1..], crew, next, carried(crew, departure, worked + minutes, next), 0)
}

proof fn none_in_reach_strands(
  legs: [Leg],
  crew: Crew,
  days: Span,
  onward: [Chance],
  departure: Int,
  count: Int,
) {
  require is_in_reach(legs, crew, days, onward, departure, count)
    and is_onward(onward, legs[1..], crew, days)
  require count == 0 or onward[count - 1].until <= departure + duration(legs[0].sections)

  claim not can_finish(legs, crew, departure, 0)

  prove every next: Minute {
    if can_go_on(legs, crew, departure, 0, next) { false }
  } by {
    only_in_reach_goes_on(legs, crew, days, onward, departure, count, 0, next)
  }
}

// The last chance in reach hasn't gone by when the barge arrives, and makes `work` in all that day.
spec fn is_best(
  legs: [Leg],
  crew: Crew,
  days: Span,
  onward: [Chance],
  departure: Int,
  count: Int,
  work: Int,
) -> Bool {
  if not is_in_reach(legs, crew, days, onward, departure, count) or count == 0 { return false }
  best = onward[count - 1]
  minutes = duration(legs[0].sections)
  is_onward(onward, legs[1..], crew, days)
    and departure + minutes < best.until
    and work == minutes + carried(crew, departure, best.work, best.from)
}

proof fn best_is_enough(
  legs: [Leg],
  crew: Crew,
  days: Span,
  onward: [Chance],
  departure: Int,
  count: Int,
  work: Int,
  worked: Int,
) {
  require is_best(legs, crew, days, onward, departure, count, work)
  require 0 <= worked and worked + work <= limit_at(crew, departure)

  claim can_finish(legs, crew, departure, worked)

  best = onward[count - 1]
  minutes = duration(legs[0].sections)
  next = max(departure + minutes, best.from)
  if best.from < days.until and sailing_day(crew, next) == sailing_day(crew, departure) {
    less_work_is_no_harder(
      legs[1..],
      crew,
      next,
      limit_at(crew, next) - best.work,
      worked + minutes,
    )
  }
}

proof fn best_is_needed(
  legs: [Leg],
  crew: Crew,
  days: Span,
  onward: [Chance],
  departure: Int,
  count: Int,
  work: Int,
  worked: Int,
) {
  require is_best(legs, crew, days, onward, departure, count, work)
  require 0 <= worked and can_finish(legs, crew, departure, worked)

  claim worked + work <= limit_at(crew, departure)

  best = onward[count - 1]
  minutes = duration(legs[0].sections)
  last = best.until - 1
  if sailing_day(crew, best.from) == sailing_day(crew, departure) {
    prove best.from < days.until
    prove every next: Minute {
      if can_go_on(legs, crew, departure, worked, next) {
        can_finish(legs[1..], crew, last, worked + minutes)
      }
    } by {
      only_in_reach_goes_on(legs, crew, days, onward, departure, count, worked, next)
      later_is_no_harder(legs[1..], crew, next, worked + minutes, last, 0)
    }

    too_much = limit_at(crew, last) - best.work + 1
    if too_much <= worked + minutes {
      less_work_is_no_harder(legs[1..], crew, last, worked + minutes, too_much)
    }
  }
}

proof fn last_in_reach_is_best(
  legs: [Leg],
  crew: Crew,
  days: Span,
  onward: [Chance],
  departure: Int,
  count: Int,
  work: Int,
) {
  require is_best(legs, crew, days, onward, departure, count, work)

  spec spare = limit_at(crew, departure) - work
  claim if spare >= 0 {
    needs(legs, crew, departure, work)
  } else {
    not can_finish(legs, crew, departure, 0)
  }

  if spare >= 0 {
    best_is_enough(legs, crew, days, onward, departure, count, work, 0)
  }

  too_much = max(spare + 1, 0)
  if can_finish(legs, crew, departure, too_much) {
    best_is_needed(legs, crew, days, onward, departure, count, work, too_much)
  }
}

// The windows have the chances' minutes before `end`, and a gap between each and the next.
spec fn is_joined_up(windows: [Span], chances: [Chance], end: Int) -> Bool {
  (every window in windows { has_chance(chances, window.from) and window.until <= end })
    and (every index in 1..windows.size { windows[index - 1].until < windows[index].from })
    and every minute: Minute {
      end <= minute or covers(windows, minute) == has_chance(chances, minute)
    }
}

proof fn joined_are_the_windows(
  legs: [Leg],
  crew: Crew,
  period: Span,
  days: Span,
  chances: [Chance],
  windows: [Span],
) {
  require are_the_chances(chances, legs, crew, days.from, days.until)
    and is_joined_up(windows, chances, period.until)
  require 0 < legs.size <= 1 << 48 and days.from == period.from and period.until <= days.until

  claim are_the_windows(windows, legs, crew, period)

  prove every minute in period.from..period.until {
    covers(windows, minute) == can_set_out(legs, crew, minute)
  } by {
    finishing_is_setting_out(legs, crew, minute)
  }
}
