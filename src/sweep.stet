// Sails each leg at its first chance. Where that makes a stay that isn't allowed, it goes back and
// puts off the leg before.
import ./calm { allowance_per_leg, calm_from, is_calm, late_bound_is_final }
import ./clock { Minute }
import ./crew { Crew }
import ./route { Leg, duration }
import ./safety { is_allowed_stay }
import ./stays
import ./ways {
  Moored, carried, has_way, is_lower_bound, is_way, leads_to, may_leave, way_suits_barge_ahead,
  ways_start_later, worked_after,
}

part proofs/sweep

// One pass through some legs, which puts off a list of their departures a step at a time.
pub data Sweep {
  calm: Minute,
  horizon: Minute,       // The calm's end. If there's any way, there's one that's through by then.
  depth: Int,            // It never goes back more than this many legs from the furthest.
  moored: List<Moored>,  // How the barge lies before each leg, as far as the next.
  next: Int = 0,         // The leg to try next. The sweep is over when there's none.
  furthest: Int = 0,
  has_barred_stay: Bool = false,  // It left a stay that isn't allowed, as that was too far back.
}

pub type Step = sailed | sent_back

// What each step keeps true. Above all, a leg is only put off as far as every way has to put it
// off.
pub spec fn is_sound(sweep: Sweep, legs: [Leg], crew: Crew, start: Moored, times: [Int]) -> Bool {
  is_lower_bound(legs, crew, start, times)
    and is_trail(legs, crew, sweep.moored, times, sweep.next)
    and sweep.moored[0] == start
    and start.since <= sweep.calm
    and sweep.horizon == sweep.calm + legs.size * allowance_per_leg
    and is_calm(legs, crew, sweep.calm, sweep.horizon)
    and sweep.furthest < legs.size
    and (every sailed in 0..sweep.next { times[sailed] < sweep.horizon })
    and if sweep.has_barred_stay {
      sweep.depth < legs.size
    } else {
      has_allowed_stays(legs, crew, sweep.moored, times, sweep.next)
    }
}

// How much further the departures can be put off in all. A sweep ends because this runs out.
pub spec fn room_left(departures: [Int], horizon: Int) -> Int {
  claim result >= 0

  departures.sum(time => max(horizon - time, 0))
}

pub fn Sweep.new(legs: [Leg], start: Moored, calm: Minute, depth: Int) -> Sweep {
  horizon = calm + legs.size * allowance_per_leg
  Sweep { calm, horizon, depth, moored: List.filled(legs.size + 1, start) }
}

// Tries the next leg, and returns none if that shows that there's no way through. This and the
// `Moored` methods that it calls are inline, which saves a seventh of a long stretch's work.
pub inline fn Sweep.step(edit self, legs: [Leg], crew: Crew, edit departures: [Minute]) -> Step? {
  proved require @moored.size > 0 and is_sound(self, legs, crew, @moored[0], departures)
  proved require @next < legs.size

  spec start = (old @moored)[0]
  claim @horizon == old @horizon and @depth == old @depth
  claim is_lower_bound(legs, crew, start, departures)
  claim match result {
    none => not has_way(legs, crew, start)
    some(:sailed) => is_sound(self, legs, crew, start, departures)
      and @next == old @next + 1
      and room_left(departures, @horizon) <= room_left(old departures, @horizon)
    some(:sent_back) => is_sound(self, legs, crew, start, departures)
      and @next == old @next - 1
      and departures[old @next] < @horizon
      and room_left(departures, @horizon) < room_left(old departures, @horizon)
  }

  index = @next
  barge = @moored[index]
  departure = barge.first_chance(legs[index], crew, max(barge.since, departures[index])) else {
    proof no_chance_is_final(legs, crew, @moored, departures, index)
    return none
  }

  proof first_chance_is_bound(legs, crew, @moored, departures, index, departure)
  departures[index] = departure
  if departure >= @calm + (index + 1) * allowance_per_leg {
    proof late_bound_is_final(legs, crew, start, departures, @calm, index)
    return none
  }

  @furthest = max(@furthest, index)

  if index > 0 {
    arrival = stays.first_arrival(legs[index - 1].to, crew, barge.since, departure)
    if arrival > barge.since and @furthest - index < @depth {
      proof first_arrival_is_bound(legs, crew, @moored, departures, index, arrival)
      departures[index - 1] += arrival - barge.since
      @next -= 1
      return :sent_back
    }

    if arrival > barge.since { @has_barred_stay = true }
  }

  @moored[index + 1] = barge.after(legs[index], crew, departure)
  @next += 1
  :sailed
}

// Sweeps as far back as it takes, and returns true if that shows that there's no way through.
pub fn rules_out(legs: [Leg], crew: Crew, start: Moored) -> Bool {
  proved require legs.size > 0

  claim terminates
  claim if result { not has_way(legs, crew, start) }

  var sweep = Sweep(legs, start, calm_from(legs, crew, start.since), depth: legs.size)
  var departures = List.filled(legs.size, start.since)
  proof ways_start_later(legs, crew, start, departures)
  while sweep.next < legs.size {
    invariant is_sound(sweep, legs, crew, start, departures)
    decreases (room_left(departures, sweep.horizon), legs.size - sweep.next)

    if sweep.step(legs, crew, edit departures) is none { return true }
  }

  false
}
