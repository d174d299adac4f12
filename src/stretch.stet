// Finds the soonest way through a stretch, whose moorings may not let the barge wait.
import ./calm { calm_from, dated_closures, is_calm, late_bound_is_final, allowance_per_leg }
import ./clock { Minute, minutes_per_day, minutes_per_week }
import ./closures { is_eased, undated }
import ./crew { Crew }
import ./route { Leg, duration }
import ./safety { is_allowed_stay }
import ./stays
import ./ways {
  Moored, carried, departures_follow, fits_in_list, has_way, is_lower_bound, is_way, leads_to,
  may_leave, rest_is_way, way_suits_barge_ahead, ways_start_later, worked_after,
}

part proofs/stretch

// Puts off each of `departures` by as little as gets the barge through the legs within the limits
// of the moorings between them. Returns how it ends up, or none if there's no way through.
pub fn hold_back(legs: [Leg], crew: Crew, start: Moored, edit departures: [Minute]) -> Moored? {
  proved require legs.size > 0 and is_lower_bound(legs, crew, start.since, start.worked, departures)

  claim terminates
  claim is_lower_bound(legs, crew, start.since, start.worked, departures)
  claim if result is some(end) { leads_to(legs, crew, start, departures, end) }
  claim if result is none { not has_way(legs, crew, start.since, start.worked) }

  calm = calm_from(legs, crew, start.since)

  // Trying short runs of legs first finds a few that can never be sailed together, without dragging
  // all the legs before them through each day that's tried.
  var depth = 1
  loop {
    decreases max(legs.size - depth, 0)

    swept = try sweep(legs, crew, start, calm, depth, may_skip: true, edit departures)
    if swept.keeps_limits { return swept.end }
    depth *= 4
  }
}

data Sweep { end: Moored, keeps_limits: Bool }

// A leg that the barge can't get past has sent it back `setbacks` times. Since the last look for a
// way to skip ahead, it has had to sail this many of the legs before that one again.
data Rut { setbacks: Int = 0, legs_back: Int = 0, next_look: Int = 8 }

// Sails each leg at its first chance. Where that makes a stay that isn't allowed, it goes back and
// puts off the leg before, but never goes back more than `depth` legs from the furthest. If it
// `may_skip`, it tries to skip ahead when the same leg keeps sending it back.
fn sweep(
  legs: [Leg],
  crew: Crew,
  start: Moored,
  calm: Minute,
  depth: Int,
  may_skip: Bool,
  edit departures: [Minute],
) -> Sweep? {
  proved require legs.size > 0 and is_lower_bound(legs, crew, start.since, start.worked, departures)
  proved require start.since <= calm
    and is_calm(legs, crew, calm, calm + legs.size * allowance_per_leg)

  // It calls `blocked_until` only if it may skip, and that calls it back only as one that may not.
  decreases if may_skip { 2 } else { 0 }

  claim terminates
  claim is_lower_bound(legs, crew, start.since, start.worked, departures)
  claim if result is some(swept) {
    if swept.keeps_limits {
      leads_to(legs, crew, start, departures, swept.end)
    } else {
      depth < legs.size
    }
  }

  claim if result is none { not has_way(legs, crew, start.since, start.worked) }

  horizon = calm + legs.size * allowance_per_leg
  var moored = List.filled(legs.size + 1, start), index = 0, furthest = 0, keeps_limits = true
  var ruts = List.filled(legs.size + 1, Rut {})
  while index < legs.size {
    invariant is_trail(legs, crew, moored, departures, index) and moored[0] == start

    // A leg is only put off as far as every way through has to put it off.
    invariant is_lower_bound(legs, crew, start.since, start.worked, departures)
    invariant if keeps_limits {
      has_allowed_stays(legs, crew, moored, departures, index)
    } else {
      depth < legs.size
    }

    invariant furthest < legs.size and every sailed in 0..index { departures[sailed] < horizon }

    // It only goes back to put off a leg, and no leg is put off for ever.
    decreases (departures.sum(time => max(horizon - time, 0)), legs.size - index)

    barge = moored[index]
    departure = barge.first_chance(legs[index], crew, max(barge.since, departures[index])) else {
      proof no_chance_is_final(legs, crew, moored, departures, index)
      return none
    }

    proof first_chance_is_bound(legs, crew, moored, departures, index, departure)
    departures[index] = departure
    if departure >= calm + (index + 1) * allowance_per_leg {
      proof late_bound_is_final(legs, crew, start.since, start.worked, departures, calm, index)
      return none
    }

    furthest = max(furthest, index)

    if index > 0 {
      arrival = stays.first_arrival(legs[index - 1].to, crew, barge.since, departure)
      if arrival > barge.since and furthest - index < depth {
        proof first_arrival_is_bound(legs, crew, moored, departures, index, arrival)
        edit rut = ruts[index]
        rut.setbacks += 1
        if may_skip and rut.setbacks == rut.next_look {
          if blocked_until(legs, crew, start, departures, index, rut.legs_back, horizon)
              is some(time) {
            departures[index] = time
            rut = Rut {}
          } else {
            rut = Rut { setbacks: rut.setbacks, next_look: 2 * rut.setbacks }
          }
        }

        index -= 1
        departures[index] += arrival - barge.since
        continue
      }

      if arrival > barge.since { keeps_limits = false }
    }

    moored[index + 1] = barge.after(legs[index], crew, departure)
    legs_back = replace(edit ruts[index], Rut {}).legs_back + 1
    index += 1
    if ruts[index].setbacks > 0 {
      ruts[index].legs_back = max(ruts[index].legs_back, legs_back)
    }
  }

  prove if keeps_limits { leads_to(legs, crew, start, departures, moored[legs.size]) } by {
    trail_is_way(legs, crew, moored, departures, 0)
  }

  Sweep { end: moored[legs.size], keeps_limits }
}

// Looks for a run of legs, up to the one at `last`, that couldn't be sailed if its long closures
// had no end. No way gets through that leg until one of them does end, so it returns a later bound
// on the leg's departure, which is `horizon` if none ends by then.
fn blocked_until(
  legs: [Leg],
  crew: Crew,
  start: Moored,
  departures: [Minute],
  last: Int,
  legs_back: Int,
  horizon: Minute,
) -> Minute? {
  proved require is_lower_bound(legs, crew, start.since, start.worked, departures)
  proved require 0 <= last < legs.size and departures[last] < horizon
  decreases 1

  claim terminates
  claim if result is some(time) {
    departures[last] < time
      and is_lower_bound(legs, crew, start.since, start.worked, departures.with_item_at(last, time))
  }

  // Ruling a run out takes days for each of its legs, so the short ones are tried first.
  var back = 0
  while back < legs_back {
    back = min(2 * back + 1, legs_back)
    first = last - back
    end = first_reopening(legs[first..=last], departures[last], horizon + minutes_per_day)
    run = legs[first..=last].map(leg => undated(leg, end))
    fresh = Moored { since: departures[first] }
    calm = calm_from(run, crew, fresh.since)
    var tried = List.filled(run.size, fresh.since)
    proof ways_start_later(run, crew, fresh.since, tried)
    if sweep(run, crew, fresh, calm, run.size, may_skip: false, edit tried) is none {
      proof blocked_run_is_bound(legs, crew, start, departures, first, run, end)
      return end - minutes_per_day
    }
  }

  none
}

// Returns the first end of a closure that's in force from `now` for over a week, or `at_most` if
// that's sooner. Shorter ones aren't worth skipping.
fn first_reopening(legs: [Leg], now: Minute, at_most: Minute) -> Minute {
  claim result >= min(now + minutes_per_week, at_most)

  var first = at_most
  for closure in dated_closures(legs) {
    is_lasting = closure.from <= now and now + minutes_per_week < closure.until
    if is_lasting { first = min(first, closure.until) }
  }

  first
}
