// Chooses a departure for each leg of a voyage.
import ./clock { Minute }
import ./crew { Crew }
import ./route { Leg, duration, starts_stretch, stretch_end }
import ./safety {
  arrival_by, has_endless_closure, is_passable_unless_closed, is_safe_departure, is_safe_schedule,
  is_safe_so_far, is_within_limit, keeps_limits, minutes_worked, moored_at, sailing_day,
}
import ./stays
import ./stretch
import ./ways {
  Moored, carried, fits_in_list, has_way, is_lower_bound, is_way, may_leave, worked_after,
}

part proofs/schedule

// This is the first leg that the barge can't sail, however soon it gets there, even if the limits
// on that leg's stretch are lifted.
pub data Impassable { leg: Leg }

// This is the first stretch that the barge can't get through, and only its moorings' limits stop
// it.
pub data MooringLimits { stretch: List<Leg> }

// Some safe way of sailing from `ready` on gets through at least the first `count` legs, if the
// moorings' limits are lifted after the first `limited` legs.
pub spec fn can_sail(legs: [Leg], crew: Crew, ready: Int, count: Int, limited: Int) -> Bool {
  any departures: List<Minute> {
    departures.size >= count
      and is_safe_so_far(legs, crew, ready, departures)
      and keeps_limits(legs, crew, ready, departures, limited)
  }
}

pub spec fn is_first_impassable(legs: [Leg], crew: Crew, ready: Int, leg: Leg) -> Bool {
  any index in 0..legs.size {
    legs[index] == leg and any first in 0..=index {
      starts_stretch(legs, ready, first)
        and index < stretch_end(legs, ready, first)
        and can_sail(legs, crew, ready, index, first)
        and not can_sail(legs, crew, ready, index + 1, first)
    }
  }
}

pub spec fn is_first_barred(legs: [Leg], crew: Crew, ready: Int, barred: [Leg]) -> Bool {
  any first in 0..legs.size {
    end = stretch_end(legs, ready, first)
    starts_stretch(legs, ready, first)
      and barred == legs[first..end]
      and can_sail(legs, crew, ready, end, first)
      and not can_sail(legs, crew, ready, end, end)
  }
}

// No safe schedule that starts from `start` on leaves any mooring sooner.
pub spec fn is_never_behind(
  legs: [Leg],
  crew: Crew,
  ready: Int,
  start: Int,
  departures: [Int],
) -> Bool {
  departures.size == legs.size and every other: List<Minute> {
    if legs.size > 0 and is_safe_schedule(legs, crew, ready, other) and start <= other[0] {
      every index in 0..legs.size { departures[index] <= other[index] }
    }
  }
}

// Leaves each mooring as soon as that's safe. Holding back only pays within a stretch, since a
// barge that's ahead at a free mooring can wait there, and has no more of the day's work behind it
// than one that has to catch up.
pub fn earliest(legs: [Leg], crew: Crew, ready: Minute) -> List<Minute> {
  claim if succeeds { is_safe_schedule(legs, crew, ready, result) }
  claim if succeeds { is_never_behind(legs, crew, ready, ready, result) }
  claim if fails { not can_sail(legs, crew, ready, legs.size, legs.size) }
  claim if fails MooringLimits { stretch: barred } { is_first_barred(legs, crew, ready, barred) }
  claim if fails Impassable { leg } { is_first_impassable(legs, crew, ready, leg) }
  claim if fails Impassable { leg } {
    has_endless_closure(leg) or not is_passable_unless_closed(leg, crew)
  }

  var chosen = List<Minute>(), barge = Moored { since: ready }

  // Where the barge's stretch starts, and how it got there.
  var first = 0, start = barge
  for index, leg in legs {
    invariant chosen.size == index and 0 <= first <= index
    invariant first == legs.size
      or (index < legs.size
        and starts_stretch(legs, ready, first)
        and stretch_end(legs, ready, first) == stretch_end(legs, ready, index))
    invariant has_sailed(legs, crew, ready, chosen[..first], start.since, start.worked)

    // The limits are kept up to this stretch, and no barge that keeps them so far is further on.
    invariant keeps_limits(legs, crew, ready, chosen, first)
      and is_ahead(legs, crew, ready, chosen, first)

    departure = barge.first_chance(leg, crew, barge.since) else {
      proof ahead_gets_furthest(legs, crew, ready, chosen, first, barge)
      fail Impassable { leg }
    }

    proof first_chance_stays_ahead(legs, crew, ready, chosen, first, barge, departure)
    proof sails_one_more(legs, crew, ready, chosen, barge.since, barge.worked, departure)
    chosen.push(departure)
    barge = barge.after(leg, crew, departure)
    if not leg.to.is_free_from(ready) and index + 1 < legs.size { continue }

    // So far, the stretch has been sailed with its limits lifted.
    if first < index {
      spec lifted = chosen
      proof lifted_is_lower_bound(legs, crew, ready, lifted, first, start)
      barge = stretch.hold_back(legs[first..=index], crew, start, edit chosen[first..]) else {
        proof no_way_is_final(legs, crew, ready, lifted, first, start)
        fail MooringLimits { stretch: legs[first..=index] }
      }

      proof held_back_stays_ahead(legs, crew, ready, lifted, first, start, chosen[first..])
      proof way_carries_on(
        legs,
        crew,
        ready,
        lifted[..first],
        start.since,
        start.worked,
        chosen[first..],
      )
    }

    // No way through the first stretch leaves sooner, so none has a shorter stay at the start.
    if first == 0 and not stays.is_allowed(legs[0].from, crew, ready, chosen[0]) {
      fail MooringLimits { stretch: legs[..=index] }
    }

    first = index + 1
    start = barge
  }

  chosen
}

// Returns when a schedule reaches the end of its last leg.
pub fn arrival(legs: [Leg], departures: [Minute]) -> Minute {
  proved require departures.size == legs.size > 0

  claim result == arrival_by(legs, departures)

  departures[legs.size - 1] + legs[legs.size - 1].minutes()
}

// Every safe schedule that starts from `start` on arrives after the deadline.
pub spec fn misses_deadline_from(
  legs: [Leg],
  crew: Crew,
  ready: Int,
  start: Int,
  deadline: Int,
) -> Bool {
  every other: List<Minute> {
    if legs.size > 0 and is_safe_schedule(legs, crew, ready, other) and start <= other[0] {
      arrival_by(legs, other) > deadline
    }
  }
}

// Returns the safe schedule that starts last, of those that arrive no later than `known` does. A
// later start never arrives sooner or shortens the stay before it, so it's found by halving.
pub fn latest(legs: [Leg], crew: Crew, ready: Minute, known: [Minute]) -> List<Minute> {
  proved require legs.size > 0 and is_safe_schedule(legs, crew, ready, known)

  claim succeeds
    and is_safe_schedule(legs, crew, ready, result)
    and arrival_by(legs, result) <= arrival_by(legs, known)
  claim if succeeds {
    misses_deadline_from(legs, crew, ready, result[0] + 1, arrival_by(legs, known))
  }

  claim if succeeds and is_never_behind(legs, crew, ready, ready, known) {
    is_never_behind(legs, crew, ready, result[0], result)
  }

  deadline = arrival(legs, known)
  var best = copy known, too_late = deadline + 1
  prove misses_deadline_from(legs, crew, ready, too_late, deadline) by {
    late_start_is_late(legs, crew, ready, deadline)
  }

  while best[0] + 1 < too_late {
    invariant is_safe_schedule(legs, crew, ready, best) and arrival_by(legs, best) <= deadline

    // So the latest start is from `best[0]` up to `too_late`.
    invariant misses_deadline_from(legs, crew, ready, too_late, deadline)
    decreases too_late - best[0]

    middle = best[0] + (too_late - best[0]) / 2

    // A later start may be too late to get past a place that closes for good.
    tried: List<Minute>? = earliest(legs, crew, middle) catch _ { none }
    if tried is some(departures)
        and arrival(legs, departures) <= deadline
        and stays.is_allowed(legs[0].from, crew, ready, departures[0]) {
      best = departures
    } else {
      prove every other: List<Minute> {
        if is_safe_schedule(legs, crew, ready, other) and middle <= other[0] {
          arrival_by(legs, other) > deadline
        }
      }

      too_late = middle
    }
  }

  best
}
