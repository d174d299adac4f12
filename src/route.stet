// What the navigation service says about a waterway, and the legs that it makes for one barge.
import ./clock { Minute, Span }
import ./hours { Opening }

pub type Metres = Decimal(2)
pub type Length = Metres where it > 0
pub type TravelMinutes = Int where 1 <= it <= clock.minutes_in_calendar
pub type StayMinutes = Int where 1 <= it <= 365 * clock.minutes_per_day

// The fields after the length limit a stay, and never keep a barge from sailing straight past.
pub data Mooring {
  name: Text,
  max_length: Length,
  overnight: Bool = true,
  max_stay: StayMinutes? = none,
  closures: List<Span> = [],
  closed_from: Minute? = none,  // From then on it's closed for good, until further notice.
}

// What README.md calls free: a barge that's ready then may lie there as long as it likes, since a
// closure that's over can't stop it. Any other mooring is limited.
pub spec fn is_free_mooring(mooring: Mooring, ready: Int) -> Bool {
  mooring.overnight
    and mooring.max_stay is none
    and mooring.closed_from is none
    and every closure in mooring.closures { closure.until <= ready }
}

// Tells a free mooring from a limited one. `is_free_mooring` is its spec.
pub fn Mooring.is_free_from(self, ready: Minute) -> Bool {
  claim result == is_free_mooring(self, ready)

  @overnight
    and @max_stay is none
    and @closed_from is none
    and @closures.all(closure => closure.until <= ready)
}

pub type Kind = reach | lock | bridge

// A part of the route where a barge can't stop. It takes `minutes` to pass, and has to be open and
// free of closures for all of them.
pub data Section {
  kind: Kind,
  name: Text,
  minutes: TravelMinutes,
  hours: List<Opening>,
  closures: List<Span> = [],
  closed_from: Minute? = none,  // From then on it's closed for good, until further notice.
}

pub type Place = mooring(Mooring) | section(Section)

// A route runs one way, since the current makes the times differ on the way back. It may start at a
// limited mooring, since a barge can be at one when it plans again.
pub data Route { from: Mooring, via: List<Place>, to: Mooring }
  where to.is_free(), "must end at a mooring with no limits, not even a closure that's over"

// Only for a route's end, and stricter than free. A Route doesn't know when the barge is ready, so
// its end can't have any closure at all. For anything else, use `is_free_from`.
pub fn Mooring.is_free(self) -> Bool {
  @overnight and @max_stay is none and @closures.is_empty() and @closed_from is none
}

// The run from one mooring that fits the barge to the next, which is made without stopping.
pub data Leg { from: Mooring, sections: List<Section>, to: Mooring }

// The barge is too long for the mooring where the route starts or ends.
pub data MooringTooShort { mooring: Mooring }

// Why a voyage can't start at the mooring with this name.
pub type BadStart = unknown(Text) | ambiguous(Text) | last(Text)

pub spec fn all_places(route: Route) -> [Place] {
  [Place.mooring(route.from)] + route.via + [Place.mooring(route.to)]
}

pub spec fn moorings_named(route: Route, name: Str) -> Int {
  all_places(route).count(place => place is :mooring(mooring) and mooring.name == name)
}

// Returns the rest of the route, for a barge that's at the mooring with this name.
pub fn Route.starting_at(self, name: Str) -> Route fails BadStart {
  claim succeeds == (moorings_named(self, name) == 1 and @to.name != name)
  claim if fails BadStart.unknown(given) { given == name and moorings_named(self, name) == 0 }
  claim if fails BadStart.ambiguous(given) { given == name and moorings_named(self, name) > 1 }
  claim if fails BadStart.last(given) { given == name and @to.name == name }

  // It has that mooring and all that's ahead just as they were, and nothing that's behind.
  claim if succeeds {
    result.from.name == name
      and result.via.size <= @via.size
      and all_places(result) == all_places(self)[@via.size - result.via.size..]
  }

  claim if succeeds and @from.name == name { result == self }

  named = [@from, @to].count(end => end.name == name)
    + @via.count(place => place is :mooring(mooring) and mooring.name == name)
  if named == 0 { fail BadStart.unknown(name) }
  if named > 1 { fail BadStart.ambiguous(name) }
  if @to.name == name { fail BadStart.last(name) }

  for index, place in @via {
    if place is :mooring(from) and from.name == name {
      return Route { from, via: @via[index + 1..], to: @to }
    }
  }

  self
}

pub spec fn duration(sections: [Section]) -> Int { sections.sum(section => section.minutes) }

pub fn Leg.minutes(self) -> Int {
  claim result == duration(@sections) and result >= 0

  @sections.sum(section => Int(section.minutes))
}

pub spec fn is_of_use(place: Place, barge: Length) -> Bool {
  match place {
    :mooring(mooring) => barge <= mooring.max_length
    :section(_) => true
  }
}

pub spec fn as_places(sections: [Section]) -> [Place] {
  sections.map(section => Place.section(section))
}

pub spec fn places_along(legs: [Leg]) -> [Place] {
  legs.flat_map(leg => as_places(leg.sections) + [Place.mooring(leg.to)])
}

pub spec fn is_joined(legs: [Leg]) -> Bool {
  every index in 1..legs.size { legs[index].from == legs[index - 1].to }
}

// A stretch is the legs from the start, or a free mooring, to the next free one.
pub spec fn starts_stretch(legs: [Leg], ready: Int, index: Int) -> Bool {
  index == 0 or (0 < index < legs.size and is_free_mooring(legs[index - 1].to, ready))
}

// The position after the last leg of this leg's stretch.
pub spec fn stretch_end(legs: [Leg], ready: Int, index: Int) -> Int {
  claim if 0 <= index < legs.size { index < result <= legs.size }
  decreases legs.size - index

  is_last = not 0 <= index < legs.size - 1 or is_free_mooring(legs[index].to, ready)
  if is_last { index + 1 } else { stretch_end(legs, ready, index + 1) }
}

// Cuts the route at each mooring that fits the barge.
pub fn Route.legs(self, barge: Length) -> List<Leg> fails MooringTooShort {
  claim fails == (barge > @from.max_length or barge > @to.max_length)
  claim if fails MooringTooShort { mooring } {
    barge > mooring.max_length and (mooring == @from or mooring == @to)
  }

  claim if succeeds {
    every leg in result { barge <= leg.from.max_length and barge <= leg.to.max_length }
  }

  // The legs are the whole route in order, and only leave out the moorings that are too short.
  claim if succeeds {
    result.size > 0
      and result[0].from == @from
      and is_joined(result)
      and places_along(result)
        == @via.filter(place => is_of_use(place, barge)) + [Place.mooring(@to)]
  }

  if barge > @from.max_length { fail MooringTooShort { mooring: @from } }
  if barge > @to.max_length { fail MooringTooShort { mooring: @to } }

  var legs = List<Leg>(), from = @from, sections = List<Section>()
  for index, place in @via {
    // Each leg starts where the one before it ended.
    invariant if legs.size == 0 {
      from == @from
    } else {
      legs[0].from == @from and from == legs[legs.size - 1].to
    }

    invariant places_along(legs) + as_places(sections)
      == @via[..index].filter(each => is_of_use(each, barge))

    match place {
      :section(section) => sections.push(section)
      :mooring(mooring) => if barge <= mooring.max_length {
        legs.push(Leg { from, sections, to: mooring })
        from = mooring
        sections = []
      }
    }
  }

  legs.push(Leg { from, sections, to: @to })
  legs
}
