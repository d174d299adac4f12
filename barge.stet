// Times a barge's voyage through locks and bridges. This is all that another project can import,
// and the modules in src/ describe each name and hold its proofs.
pub module

import json
import ./src/clock
import ./src/crew
import ./src/departures
import ./src/hours
import ./src/route
import ./src/route_file
import ./src/schedule
import ./src/timetable
import ./src/voyage
import ./src/windows

pub type StayMinutes = route.StayMinutes

// Times and hours.
pub type Minute = clock.Minute
pub type Span = clock.Span
pub type MinuteOfDay = hours.MinuteOfDay
pub type MinuteOfWeek = hours.MinuteOfWeek
pub type UpToADay = hours.UpToADay
pub type UpToAWeek = hours.UpToAWeek
pub type Period = hours.Period
pub type Opening = hours.Opening

// The waterway and the crew. To plan again on the way, use `route.starting_at(name)`.
pub type Metres = route.Metres
pub type Length = route.Length
pub type TravelMinutes = route.TravelMinutes
pub type Mooring = route.Mooring
pub type Kind = route.Kind
pub type Section = route.Section
pub type Place = route.Place
pub type Route = route.Route
pub type BadStart = route.BadStart
pub type Leg = route.Leg
pub type Crew = crew.Crew
pub type CrewDay = crew.CrewDay
pub type Worked = crew.Worked
pub type WorkedMinutes = crew.WorkedMinutes

// A plan, and the three reasons that there may be none.
pub type Plan = voyage.Plan
pub type Voyage = voyage.Voyage
pub type Stop = voyage.Stop
pub type Visit = timetable.Visit
pub type Totals = timetable.Totals
pub type MooringTooShort = route.MooringTooShort
pub type Impassable = schedule.Impassable
pub type MooringLimits = schedule.MooringLimits

// Reads "2027-05-03 08:30" or "2027-05-03T08:30".
pub fn parse_time(text: Str) -> Minute? { clock.parse(text) }

// Writes "2027-05-03 08:30", or returns none outside the years 0 to 9999.
pub fn format_time(minute: Minute) -> Text? { clock.format(minute) }

// Reads a route from JSON. README.md describes the format.
pub fn parse_route(source: [u8]) -> Route fails json.Error { route_file.parse(source) }

// Plans for a barge that's at the route's start at `ready`, and keeps that mooring's limits from
// then on.
pub fn plan(route: Route, length: Length, crew: Crew, ready: Minute) -> Plan
    fails MooringTooShort | Impassable | MooringLimits {
  claim terminates
  claim if succeeds { voyage.plan(route, length, crew, ready) returned result }
  claim if fails MooringTooShort { mooring } {
    voyage.plan(route, length, crew, ready) failed MooringTooShort { mooring }
  }

  claim if fails Impassable { leg } {
    voyage.plan(route, length, crew, ready) failed Impassable { leg }
  }

  claim if fails MooringLimits { stretch } {
    voyage.plan(route, length, crew, ready) failed MooringLimits { stretch }
  }

  voyage.plan(route, length, crew, ready)
}

// Returns the places on an `Impassable`'s leg that are closed until further notice, or nothing if
// the leg couldn't be sailed even without its closures.
pub fn closed_places_to_blame(leg: Leg, crew: Crew) -> List<Section> {
  claim terminates
  claim departures.closed_places_to_blame(leg, crew) returned result

  departures.closed_places_to_blame(leg, crew)
}

// Lists, for each of `route.legs(length)`, the departures during `period` from which the barge can
// safely reach a free mooring, for a crew that has done no work on the day but its `worked`. The
// barge is ready at the start of the period, and the first leg's are only those that it may wait
// for.
pub fn route_windows(legs: [Leg], crew: Crew, period: Span) -> List<List<Span>> {
  // The windows to a limited mooring depend on the legs after it.
  require legs.last() is not some(last) or last.to.is_free_from(period.from)

  claim terminates
  claim windows.route_windows(legs, crew, period) returned result

  windows.route_windows(legs, crew, period)
}

// Does the same for one leg, which has to end at a free mooring.
pub fn departure_windows(leg: Leg, crew: Crew, period: Span) -> List<Span> {
  require leg.to.is_free_from(period.from)

  claim terminates
  claim windows.departure_windows(leg, crew, period) returned result

  windows.departure_windows(leg, crew, period)
}
