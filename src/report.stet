// Puts the library's answers into words for a skipper.
import printf { replace_control_chars }
import ./clock { Minute, Span }
import ./crew { Crew }
import ./departures
import ./route { BadStart, Leg, Mooring, Route, Section }
import ./voyage { Plan, Voyage }

// A time after the year 9999 can't be written.
pub data PastCalendar {}

fn time(minute: Minute) -> Text { clock.format(minute) else fail PastCalendar {} }

fn name(mooring: Mooring) -> Text { replace_control_chars(mooring.name) }

fn leg_name(leg: Leg) -> Text { "{name(leg.from)} to {name(leg.to)}" }

// Describes the plan, with the timetable of one of its voyages.
pub fn describe_plan(route: Route, plan: Plan, shown: Voyage) -> Text {
  var text = "Earliest arrival: {time(plan.soonest.arrival)}\n"
  text.add("Latest departure with that arrival: {time(plan.latest.departure)}\n\n")

  text.add("{time(shown.departure)}  leave {name(route.from)}\n")
  for (minute, event) in events(shown) { text.add("{time(minute)}  {event}\n") }
  text.add("{time(shown.arrival)}  arrive at {name(route.to)}\n\n")

  totals = shown.totals
  text.add("{totals.sailing} sailing + {totals.locking} locking + {totals.waiting} waiting")
  text.add(" = {shown.arrival - shown.departure} min\n")
  text
}

// Lists the stops, locks and bridges in order.
fn events(voyage: Voyage) -> List<(Minute, Text)> {
  var listed = List<(Minute, Text)>()
  for stop in voyage.stops {
    activity = if stop.is_overnight { "rest overnight" } else { "wait" }
    listed.push((stop.from, "{activity} at {name(stop.mooring)} until {time(stop.until)}"))
  }

  for visit in voyage.timetable {
    if visit.place is :section(section) and section.kind is :lock | :bridge {
      listed.push(
        (visit.from, "pass {replace_control_chars(section.name)} ({section.minutes} min)")
      )
    }
  }

  listed.sort_by(event => event.0)
  listed
}

// Gives each window's first and last minute, since the barge may leave at either.
pub fn describe_windows(leg: Leg, windows: [Span]) -> Text {
  var text = "{leg_name(leg)} ({leg.minutes()} min)\n"
  for window in windows {
    text.add("  {time(window.from)} to {time(window.until - 1)}\n")
  }

  if windows.is_empty() { text.add("  no safe departure\n") }
  text
}

pub fn describe_bad_start(problem: BadStart) -> Text {
  replace_control_chars(match problem {
    :unknown(given) => "no mooring is named \"{given}\""
    :ambiguous(given) => "more than one mooring is named \"{given}\""
    :last(given) => "\"{given}\" is the route's last mooring"
  })
}

pub fn describe_too_short(mooring: Mooring) -> Text {
  "the barge doesn't fit at {name(mooring)}, which takes {mooring.max_length} m"
}

pub fn describe_impassable(leg: Leg, crew: Crew) -> Text {
  run = "{leg_name(leg)} takes {leg.minutes()} min with no mooring between that fits"
  if leg.minutes() > crew.daily_limit {
    return "{run}, and the daily limit is {crew.daily_limit} min"
  }

  if leg.minutes() > crew.day.minutes {
    return "{run}, and the crew's day is {crew.day.minutes} min"
  }

  closed = departures.closed_places_to_blame(leg, crew)
  if not closed.is_empty() {
    places = closed.map(describe_closed).join(", and at ")
    return "{run}, and is closed until further notice at {places}"
  }

  "{run}, and no run that starts and ends within one crew's day finds each lock and bridge open"
}

pub fn describe_mooring_limits(stretch: [Leg], ready: Minute) -> Text {
  run = "{name(stretch[0].from)} to {name(stretch[stretch.size - 1].to)}"
  limited =
    stretch.filter(leg => not leg.from.is_free_from(ready)).map(leg => name(leg.from)).join(", ")
  "{run} can't be sailed within the mooring limits at {limited}"
}

fn describe_closed(section: Section) -> Text {
  from = section.closed_from else panic("the place is closed for good")
  place = if section.name.is_empty() {
    "a {section.kind.name}"
  } else {
    replace_control_chars(section.name)
  }

  "{place} from {clock.format(from) else panic("a route file's times are in the calendar")}"
}
