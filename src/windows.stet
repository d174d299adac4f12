// Lists the windows in which a barge can leave a mooring and be sure of reaching a free one.
import ./clock { Span }
import ./crew { Crew }
import ./leg_windows { safe_departures }
import ./route { Leg, Mooring, is_free_mooring, stretch_end }
import ./safety { are_the_first_windows, are_the_windows, is_allowed_stay }
import ./stays
import ./stretch_windows { one_leg_sets_out, stretch_windows }

// Returns each leg's departures during `period` from which the barge can reach the end of that
// leg's stretch, for a crew that has sailed no earlier leg on the day. The barge is ready at the
// start of the period, and has to be allowed to stay where it is until the first leg's.
pub fn route_windows(legs: [Leg], crew: Crew, period: Span) -> List<List<Span>> {
  proved require legs.last() is not some(last) or is_free_mooring(last.to, period.from)

  claim terminates
  claim result.size == legs.size and every index, windows in result {
    ahead = legs[index..stretch_end(legs, period.from, index)]
    if index == 0 {
      are_the_first_windows(windows, ahead, crew, period)
    } else {
      are_the_windows(windows, ahead, crew, period)
    }
  }

  // No window strands the barge, since each leads to a mooring where it may lie as long as it
  // likes. `stet prove` calls this empty, since it follows from the `require` alone. It's kept so
  // that the `require` can't be dropped: the claim above ends the last stretch where the legs end,
  // and would be content with windows to a limited mooring.
  claim every index in 0..legs.size {
    is_free_mooring(legs[stretch_end(legs, period.from, index) - 1].to, period.from)
  }

  var listed = List<List<Span>>(), first = 0
  for index, leg in legs {
    invariant listed.size == first <= index and (first == index or index < legs.size)
    invariant every earlier in first..index {
      stretch_end(legs, period.from, earlier) == stretch_end(legs, period.from, index)
    }

    if not leg.to.is_free_from(period.from) { continue }
    if index == 0 {
      listed.push(departure_windows(leg, crew, period))
    } else if first == index {
      proof one_leg_sets_out(legs[index..=index], crew)
      listed.push(safe_departures(leg, crew, period))
    } else {
      first_period = if first == 0 { allowed_wait(legs[0].from, crew, period) } else { period }
      listed.append(stretch_windows(legs[first..=index], crew, period, first_period))
    }

    first = index + 1
  }

  listed
}

// Returns the windows of a first leg that's a stretch by itself.
pub fn departure_windows(leg: Leg, crew: Crew, period: Span) -> List<Span> {
  proved require is_free_mooring(leg.to, period.from)

  claim terminates
  claim are_the_first_windows(result, [leg], crew, period)

  proof one_leg_sets_out([leg], crew)
  safe_departures(leg, crew, allowed_wait(leg.from, crew, period))
}

// Returns the part of the period that a barge may wait for, if it's at the mooring from the start.
fn allowed_wait(mooring: Mooring, crew: Crew, period: Span) -> Span {
  claim result.from == period.from and result.until <= period.until
  claim every minute in period.from..period.until {
    is_allowed_stay(mooring, crew, period.from, minute) == (minute < result.until)
  }

  last = stays.last_departure(mooring, crew, period.from, period.until - 1)
  Span { from: period.from, until: last + 1 }
}
