// Short ways for tests to write times, crews and routes.
import ./clock { Minute, Span }
import ./crew { Crew }
import ./hours { Opening }
import ./route { Leg, Length, Place, Route, Section, StayMinutes, TravelMinutes }

pub const eight_hours = Crew { daily_limit: 480 }

// Reads "03 08:30" as a time in May 2027. The 3rd is a Monday.
pub fn may(day_and_time: Str) -> Minute {
  clock.parse("2027-05-{day_and_time}") else panic("that's a time")
}

pub fn weekly(lines: [Str]) -> List<Opening> {
  lines.flat_map(line => hours.parse(line) else panic("those are hours"))
}

pub fn mooring(name: Str, max_length: Length = 100) -> Place {
  :mooring(route.Mooring { name, max_length })
}

pub fn landing(name: Str) -> Place {
  :mooring(route.Mooring { name, max_length: 100, overnight: false })
}

pub fn at_most(minutes: StayMinutes, place: Place) -> Place {
  :mooring(quay) = place else panic("only a mooring has a longest stay")
  :mooring(route.Mooring { ..quay, max_stay: minutes })
}

pub fn reach(minutes: TravelMinutes) -> Place {
  :section(Section { kind: :reach, name: "Reach", minutes, hours: [hours.always_open] })
}

pub fn lock(minutes: TravelMinutes, open: [Str]) -> Place {
  :section(Section { kind: :lock, name: "Lock", minutes, hours: weekly(open) })
}

// Runs from "Start" to "End", which both take 100 m.
pub fn through(via: List<Place>) -> Route {
  Route {
    from: route.Mooring { name: "Start", max_length: 100 },
    via,
    to: route.Mooring { name: "End", max_length: 100 },
  }
}

pub fn leaving(start: Place, via: List<Place>) -> Route {
  :mooring(from) = start else panic("a route starts at a mooring")
  Route { ..through(via), from }
}

pub fn bridge(minutes: TravelMinutes, open: [Str]) -> Place {
  :section(Section { kind: :bridge, name: "Bridge", minutes, hours: weekly(open) })
}

pub fn closed(place: Place, from: Minute, until: Minute) -> Place {
  closure = Span { from, until }
  match place {
    :section(section) => :section(Section { ..section, closures: section.closures + [closure] })
    :mooring(quay) => :mooring(route.Mooring { ..quay, closures: quay.closures + [closure] })
  }
}

pub fn closed_for_good(place: Place, from: Minute) -> Place {
  match place {
    :section(section) => :section(Section { ..section, closed_from: from })
    :mooring(quay) => :mooring(route.Mooring { ..quay, closed_from: from })
  }
}

pub fn only_leg(via: List<Place>) -> Leg { through(via).legs(40)[0] }
