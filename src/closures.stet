// Treats closures that last a long time as if they had no end.
import ./clock { Minute, Span, minutes_per_day }
import ./crew { Crew }
import ./route { Leg, Mooring, Section, duration }
import ./safety { is_allowed_stay, is_safe_departure }

// A barge that's through by `end` may do on the `eased` leg whatever it may do on the real one.
pub spec fn is_eased(eased: Leg, leg: Leg, crew: Crew, end: Int) -> Bool {
  duration(eased.sections) == duration(leg.sections)
    and (every departure: Minute {
      if is_safe_departure(leg, crew, departure) and departure + minutes_per_day <= end {
        is_safe_departure(eased, crew, departure)
      }
    })
    and every from: Minute {
      every until: Minute {
        if is_allowed_stay(leg.to, crew, from, until) and until <= end {
          is_allowed_stay(eased.to, crew, from, until)
        }
      }
    }
}

// Returns the leg with no dated closures. One that lasts until `end` is for good, and any other is
// left out.
pub fn undated(leg: Leg, end: Minute) -> Leg {
  claim every crew: Crew { is_eased(result, leg, crew, end) }

  sections = leg.sections.map(section => Section {
    ..section,
    closures: [],
    closed_from: closed_until(end, section.closures, section.closed_from),
  })

  closed_from = closed_until(end, leg.to.closures, leg.to.closed_from)
  Leg { from: leg.from, sections, to: Mooring { ..leg.to, closures: [], closed_from } }
}

// Returns the first time from which one closure keeps a place closed until `end`.
fn closed_until(end: Minute, closures: [Span], closed_from: Minute?) -> Minute? {
  claim if result is some(from) {
    closed_from == from or any closure in closures { closure.from == from and end <= closure.until }
  }

  var first = closed_from
  for closure in closures {
    if end <= closure.until { first = min(closure.from, first else closure.from) }
  }

  first
}
