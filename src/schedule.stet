// Chooses a departure for each leg of a voyage.
import ./clock { Minute }
import ./crew { Crew }
import ./departures { next_departure }
import ./route { Leg, duration }
import ./safety { is_safe_departure, is_safe_schedule, minutes_worked, moored_at, sailing_day }

part proofs/schedule

// The leg has no safe departure on any date.
pub data Impassable { leg: Leg }

// Leaves each mooring as soon as that's safe. Holding back never pays, since a barge that's ahead
// can always wait, and has no more of the day's work behind it than one that has to catch up.
pub fn earliest(legs: [Leg], crew: Crew, ready: Minute) -> List<Minute> {
  claim if succeeds { is_safe_schedule(legs, crew, ready, result) }
  claim if succeeds {
    every other: List<Minute> {
      if is_safe_schedule(legs, crew, ready, other) {
        every index in 0..legs.size { result[index] <= other[index] }
      }
    }
  }

  claim if fails {
    any leg in legs {
      every departure: Minute { not is_safe_departure(leg, crew, departure) }
    }
  }

  var chosen = List<Minute>(), now = ready, today = crew.day_number(ready), worked = 0
  for index, leg in legs {
    invariant chosen.size == index and now == moored_at(legs, ready, chosen)
    invariant today <= sailing_day(crew, now)
      and worked == minutes_worked(legs, crew, chosen, today)
    invariant every day: Int {
      minutes_worked(legs, crew, chosen, day) <= if day > today { 0 } else { crew.daily_limit }
    }

    invariant is_prompt(legs, crew, ready, chosen)

    var departure = next_departure(leg, crew, now) else fail Impassable { leg }
    if crew.day_number(departure) == today and worked + leg.minutes() > crew.daily_limit {
      departure = next_departure(leg, crew, crew.next_morning(departure))
        else fail Impassable { leg }
    }

    if crew.day_number(departure) > today {
      today = crew.day_number(departure)
      worked = 0
    }

    prove is_first_chance(legs, crew, ready, chosen, departure)
    chosen.push(departure)
    worked += leg.minutes()
    now = departure + leg.minutes()
  }

  prove every other: List<Minute> {
    if is_safe_schedule(legs, crew, ready, other) {
      every index in 0..legs.size { chosen[index] <= other[index] }
    }
  } by {
    prompt_stays_ahead(legs, crew, ready, chosen, other, legs.size)
  }

  chosen
}
