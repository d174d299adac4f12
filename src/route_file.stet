// Reads a route from JSON. README.md describes the format.
import json { Json }
import ./clock { Minute, Span }
import ./hours { Opening }
import ./route { Kind, Length, Mooring, Place, Route, Section, StayMinutes, TravelMinutes }

pub type TimeText = Text where clock.parse(it) is not none, "must be a time like 2027-05-03T08:30"

type HoursText = Text
  where hours.parse(it) is not none, "must be hours like 07:00-19:00 or mon-fri,sun 07:00-19:00"

data RouteEntry { from: EndEntry, via: List<PlaceEntry>, to: EndEntry }
type PlaceEntry = mooring(MooringEntry) | reach(ReachEntry) | lock(GateEntry) | bridge(GateEntry)
data ReachEntry { name: Text = "", minutes: TravelMinutes, closures: List<ClosureEntry> = [] }

data MooringEntry {
  name: Text,
  max_length: Length,
  overnight: Bool? = none,
  max_stay: StayMinutes? = none,
  closures: List<ClosureEntry>? = none,
}

type EndEntry = MooringEntry
  where it.overnight is none and it.max_stay is none and it.closures is none,
    "can't have overnight, max_stay or closures"

// `hours` has no default, since a lock whose hours were forgotten mustn't pass for always open.
data GateEntry {
  name: Text,
  minutes: TravelMinutes,
  hours: List<HoursText>,
  closures: List<ClosureEntry> = [],
}

// With no `until`, the place is closed until further notice.
data ClosureEntry { from: TimeText, until: TimeText? = none }
  where until is not some(end) or read_time(from) < read_time(end), "must end after it starts"

RouteEntry is Json
PlaceEntry is Json { tag = :member("type") }
MooringEntry is Json { null_is_none = false }
ClosureEntry is Json { null_is_none = false }

// An unknown field is refused, so that a misspelled "closures" can't send a barge into one.
pub fn parse(source: [u8]) -> Route {
  entry = json.decode_strict<RouteEntry>(source)
  Route {
    from: entry.from.mooring(),
    via: entry.via.map(each => each.place()),
    to: entry.to.mooring(),
  }
}

pub fn read_time(text: TimeText) -> Minute { clock.parse(text) else panic("a TimeText is a time") }

fn PlaceEntry.place(self) -> Place {
  match self {
    :mooring(entry) => :mooring(entry.mooring())
    :reach(entry) => :section(entry.section())
    :lock(entry) => :section(entry.section(:lock))
    :bridge(entry) => :section(entry.section(:bridge))
  }
}

fn MooringEntry.mooring(self) -> Mooring {
  closures = @closures else []
  Mooring {
    name: @name,
    max_length: @max_length,
    overnight: @overnight else true,
    max_stay: @max_stay,
    closures: spans(closures),
    closed_from: closed_from(closures),
  }
}

fn ReachEntry.section(self) -> Section {
  Section {
    kind: :reach,
    name: @name,
    minutes: @minutes,
    hours: [hours.always_open],
    closures: spans(@closures),
    closed_from: closed_from(@closures),
  }
}

fn GateEntry.section(self, kind: Kind) -> Section {
  openings: List<Opening> =
    @hours.flat_map(line => hours.parse(line) else panic("an HoursText is hours"))
  Section {
    kind,
    name: @name,
    minutes: @minutes,
    hours: openings,
    closures: spans(@closures),
    closed_from: closed_from(@closures),
  }
}

fn spans(closures: [ClosureEntry]) -> List<Span> {
  closures.filter_map(closure => Span {
    from: read_time(closure.from),
    until: read_time(try closure.until),
  })
}

fn closed_from(closures: [ClosureEntry]) -> Minute? {
  closures.filter(closure => closure.until is none).map(closure => read_time(closure.from)).min()
}
