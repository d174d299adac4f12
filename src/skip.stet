// Skips to the end of a long closure, where a sweep would try each opening until then.
import ./calm { dated_closures }
import ./clock { Minute, Span, minutes_per_day, minutes_per_week }
import ./crew { Crew }
import ./route { Leg, Mooring, Section, duration }
import ./safety { is_allowed_stay, is_safe_departure }
import ./sweep
import ./ways {
  Moored, carried, departures_follow, fits_in_list, has_way, is_lower_bound, is_way, rest_is_way,
}

part proofs/skip

// A look for a closure to skip costs a sweep of its own, so it's saved for a leg that seems stuck.
// Waiting a day at a time for a weekly opening takes up to seven setbacks, and isn't worth one.
// No answer depends on the number, and 2 or 64 is about as fast on test/large.py.
const setbacks_before_look = 8

// A leg that the barge can't get past has sent it back `setbacks` times. Since the last look, it
// has had to sail `legs_back` of the legs before that one again.
data Rut { setbacks: Int = 0, legs_back: Int = 0, next_look: Int = setbacks_before_look }

// Follows a sweep's steps, to tell when a look is worth making and which legs it should take in.
pub type Ruts { by_leg: List<Rut> }

pub fn Ruts.new(leg_count: Int) -> Ruts { Ruts { by_leg: List.filled(leg_count + 1, Rut {}) } }

// The barge is out of this leg's rut, which becomes part of the next leg's if that has one.
pub fn Ruts.note_sailed(edit self, leg: Int) {
  legs_back = replace(edit @by_leg[leg], Rut {}).legs_back + 1
  edit next = @by_leg[leg + 1]
  if next.setbacks > 0 { next.legs_back = max(next.legs_back, legs_back) }
}

// Counts a setback at this leg. If it's time for a look, and a long closure is in the way, it
// returns a later bound on the leg's departure.
pub fn Ruts.skip_after_setback(
  edit self,
  legs: [Leg],
  crew: Crew,
  start: Moored,
  departures: [Minute],
  leg: Int,
  horizon: Minute,
) -> Minute? {
  proved require is_lower_bound(legs, crew, start, departures)
  proved require 0 <= leg < legs.size and departures[leg] < horizon

  claim if result is some(time) {
    departures[leg] < time and is_lower_bound(legs, crew, start, departures.with_item_at(leg, time))
  }

  edit rut = @by_leg[leg]
  rut.setbacks += 1
  if rut.setbacks < rut.next_look { return none }

  time = blocked_until(legs, crew, start, departures, leg, rut.legs_back, horizon) else {
    // Looking half as often each time keeps the looks that find nothing few.
    rut = Rut { setbacks: rut.setbacks, next_look: 2 * rut.setbacks }
    return none
  }

  rut = Rut {}
  time
}

// Looks for a run of legs, up to the one at `last`, that couldn't be sailed if its long closures
// had no end. No way gets through that leg until one of them does end, so it returns a later bound
// on the leg's departure, which is `horizon` if none ends by then.
fn blocked_until(
  legs: [Leg],
  crew: Crew,
  start: Moored,
  departures: [Minute],
  last: Int,
  legs_back: Int,
  horizon: Minute,
) -> Minute? {
  proved require is_lower_bound(legs, crew, start, departures)
  proved require 0 <= last < legs.size and departures[last] < horizon

  claim terminates
  claim if result is some(time) {
    departures[last] < time
      and is_lower_bound(legs, crew, start, departures.with_item_at(last, time))
  }

  // Ruling a run out takes days for each of its legs, so the short ones are tried first.
  var back = 0
  while back < legs_back {
    back = min(2 * back + 1, legs_back)
    first = last - back
    end = first_reopening(legs[first..=last], departures[last], horizon + minutes_per_day)
    run = legs[first..=last].map(leg => undated(leg, end))
    if sweep.rules_out(run, crew, Moored { since: departures[first] }) {
      proof blocked_run_is_bound(legs, crew, start, departures, first, run, end)
      return end - minutes_per_day
    }
  }

  none
}

// Returns the first end of a closure that's in force from `now` for over a week, or `at_most` if
// that's sooner. Shorter ones aren't worth skipping.
fn first_reopening(legs: [Leg], now: Minute, at_most: Minute) -> Minute {
  claim result >= min(now + minutes_per_week, at_most)

  var first = at_most
  for closure in dated_closures(legs) {
    is_lasting = closure.from <= now and now + minutes_per_week < closure.until
    if is_lasting { first = min(first, closure.until) }
  }

  first
}

// Returns the leg with no dated closures. One that lasts until `end` is for good, and any other is
// left out.
fn undated(leg: Leg, end: Minute) -> Leg {
  claim every crew: Crew { is_eased(result, leg, crew, end) }

  sections = leg.sections.map(section => Section {
    ..section,
    closures: [],
    closed_from: closed_until(end, section.closures, section.closed_from),
  })

  closed_from = closed_until(end, leg.to.closures, leg.to.closed_from)
  Leg { from: leg.from, sections, to: Mooring { ..leg.to, closures: [], closed_from } }
}

// Returns the first time from which one closure keeps a place closed until `end`.
fn closed_until(end: Minute, closures: [Span], closed_from: Minute?) -> Minute? {
  claim if result is some(from) {
    closed_from == from or any closure in closures { closure.from == from and end <= closure.until }
  }

  var first = closed_from
  for closure in closures {
    if end <= closure.until { first = min(closure.from, first else closure.from) }
  }

  first
}
