// Finds the soonest way through a stretch, whose moorings may not let the barge wait.
import ./calm { allowance_per_leg, calm_from, is_calm }
import ./clock { Minute }
import ./crew { Crew }
import ./route { Leg }
import ./skip { Ruts }
import ./sweep { Sweep, is_sound, room_left, trail_is_way }
import ./ways { Moored, has_way, is_lower_bound, leads_to }

// Each sweep sails the whole stretch again, so the depth grows fast enough for 1,000 legs to take
// at most six. No answer depends on the number, and 2 or 32 is about as fast on test/large.py.
const depth_growth = 4

// Puts off each of `departures` by as little as gets the barge through the legs within the limits
// of the moorings between them. Returns how it ends up, or none if there's no way through.
pub fn hold_back(legs: [Leg], crew: Crew, start: Moored, edit departures: [Minute]) -> Moored? {
  proved require legs.size > 0 and is_lower_bound(legs, crew, start, departures)

  claim terminates
  claim is_lower_bound(legs, crew, start, departures)
  claim if result is some(end) { leads_to(legs, crew, start, departures, end) }
  claim if result is none { not has_way(legs, crew, start) }

  calm = calm_from(legs, crew, start.since)

  // Trying short runs of legs first finds a few that can never be sailed together, without dragging
  // all the legs before them through each day that's tried.
  var depth = 1
  loop {
    decreases max(legs.size - depth, 0)

    sweep = try sweep_with_skips(legs, crew, start, calm, depth, edit departures)
    if not sweep.has_barred_stay {
      proof trail_is_way(legs, crew, sweep.moored, departures, 0)
      return sweep.moored[legs.size]
    }

    depth *= depth_growth
  }
}

// Returns a finished sweep, or none if there's no way through.
fn sweep_with_skips(
  legs: [Leg],
  crew: Crew,
  start: Moored,
  calm: Minute,
  depth: Int,
  edit departures: [Minute],
) -> Sweep? {
  proved require legs.size > 0 and is_lower_bound(legs, crew, start, departures)
  proved require start.since <= calm
    and is_calm(legs, crew, calm, calm + legs.size * allowance_per_leg)

  claim terminates
  claim is_lower_bound(legs, crew, start, departures)
  claim if result is some(swept) {
    is_sound(swept, legs, crew, start, departures)
      and swept.next == legs.size
      and swept.depth == depth
  }

  claim if result is none { not has_way(legs, crew, start) }

  var sweep = Sweep(legs, start, calm, depth), ruts = Ruts(legs.size)
  while sweep.next < legs.size {
    invariant is_sound(sweep, legs, crew, start, departures)
    decreases (room_left(departures, sweep.horizon), legs.size - sweep.next)

    leg = sweep.next
    match try sweep.step(legs, crew, edit departures) {
      :sailed => ruts.note_sailed(leg)
      :sent_back => {
        later = ruts.skip_after_setback(legs, crew, start, departures, leg, sweep.horizon)
        if later is some(time) { departures[leg] = time }
      }
    }
  }

  sweep
}
