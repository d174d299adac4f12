// Lists the windows in which a barge can leave a mooring and be sure of reaching a free one.
import ./clock { Span }
import ./crew { Crew }
import ./leg_windows { safe_departures }
import ./route { Leg, Mooring, is_unlimited, stretch_end }
import ./safety {
  are_spaced_within, are_the_first_windows, are_the_windows, covers, is_allowed_stay,
}
import ./stays
import ./stretch_windows { one_leg_sets_out, stretch_windows }

// Returns each leg's departures during `period` from which the barge can reach the end of that
// leg's stretch, for a crew that has sailed no earlier leg on the day. The barge is ready at the
// start of the period, and has to be allowed to stay where it is until the first leg's.
pub fn route_windows(legs: [Leg], crew: Crew, period: Span) -> List<List<Span>> {
  proved require legs.last() is not some(last) or is_unlimited(last.to, period.from)

  claim terminates
  claim result.size == legs.size and every index, windows in result {
    ahead = legs[index..stretch_end(legs, period.from, index)]
    if index == 0 {
      are_the_first_windows(windows, ahead, crew, period)
    } else {
      are_the_windows(windows, ahead, crew, period)
    }
  }

  // No window strands the barge, since each leads to a mooring where it may lie as long as it
  // likes. `stet prove` calls this empty, since it follows from the `require` alone. It's kept
  // because it's the one claim that fails if that `require` is dropped, and a window may then lead
  // to a limited mooring and no further.
  claim every index in 0..legs.size {
    is_unlimited(legs[stretch_end(legs, period.from, index) - 1].to, period.from)
  }

  var listed = List<List<Span>>(), first = 0
  for index, leg in legs {
    invariant listed.size == first <= index and (first == index or index < legs.size)
    invariant every earlier in first..index {
      stretch_end(legs, period.from, earlier) == stretch_end(legs, period.from, index)
    }

    invariant every done, windows in listed {
      are_the_windows(windows, legs[done..stretch_end(legs, period.from, done)], crew, period)
    }

    if not leg.to.is_free_from(period.from) { continue }
    if first == index {
      proof one_leg_sets_out(legs[index..=index], crew)
      listed.push(safe_departures(leg, crew, period))
    } else {
      listed.append(stretch_windows(legs[first..=index], crew, period))
    }

    first = index + 1
  }

  if legs.size > 0 {
    listed[0] = within_stay(listed[0], legs[0].from, crew, period)
  }

  listed
}

// Does the same for one leg.
pub fn departure_windows(leg: Leg, crew: Crew, period: Span) -> List<Span> {
  proved require is_unlimited(leg.to, period.from)

  claim terminates
  claim are_the_first_windows(result, [leg], crew, period)

  proof one_leg_sets_out([leg], crew)
  within_stay(safe_departures(leg, crew, period), leg.from, crew, period)
}

// Keeps the minutes that a barge may wait for, if it's at the mooring from the start of the period.
fn within_stay(windows: [Span], mooring: Mooring, crew: Crew, period: Span) -> List<Span> {
  proved require are_spaced_within(windows, period)

  claim are_spaced_within(result, period)
  claim every minute in period.from..period.until {
    covers(result, minute)
      == (covers(windows, minute) and is_allowed_stay(mooring, crew, period.from, minute))
  }

  last = stays.last_departure(mooring, crew, period.from, period.until - 1)
  var kept = List<Span>()
  for window in windows {
    if window.from <= last {
      kept.push(Span { from: window.from, until: min(window.until, last + 1) })
    }
  }

  kept
}
