// Route files for the command's tests, and short ways to write them.

pub const canal: Str = embed "../../examples/canal.json"

pub fn route(via: [Text], from: Text = quay("Top Quay"), to: Text = quay("Bottom Quay")) -> Text {
  object([member("from", from), member("via", list(via)), member("to", to)])
}

// One of a route's two ends.
pub fn quay(name: Str, max_length: F64 = 60) -> Text {
  object([member("name", quoted(name)), member("max_length", "{max_length}")])
}

pub fn mooring(
  name: Str,
  max_length: F64 = 40,
  overnight: Bool = true,
  max_stay: Int? = none,
  closures: [Text] = [],
) -> Text {
  var members: List<Text> = [member("max_length", "{max_length}")]
  if not overnight { members.push(member("overnight", "false")) }
  if max_stay is some(minutes) { members.push(member("max_stay", "{minutes}")) }
  place("mooring", name, members, closures)
}

pub fn reach(minutes: Int, name: Str = "", closures: [Text] = []) -> Text {
  place("reach", name, [member("minutes", "{minutes}")], closures)
}

pub fn lock(name: Str, minutes: Int, hours: [Str], closures: [Text] = []) -> Text {
  place("lock", name, passage(minutes, hours), closures)
}

pub fn bridge(name: Str, minutes: Int, hours: [Str], closures: [Text] = []) -> Text {
  place("bridge", name, passage(minutes, hours), closures)
}

// With no `until`, it lasts until further notice.
pub fn closure(from: Str, until: Str? = none) -> Text {
  var members: List<Text> = [member("from", quoted(from))]
  if until is some(end) { members.push(member("until", quoted(end))) }
  object(members)
}

// The canal's last leg.
pub fn from_grain_basin() -> Text {
  route(
    [
      reach(150, "Deep Cutting", [closure("2027-05-04T00:00", "2027-05-04T08:00")]),
      lock("Harbour Lock", 30, ["07:00-19:00"]),
      reach(15),
    ],
    from: quay("Grain Basin", 80),
    to: quay("Old Harbour", 110),
  )
}

// Closes Deep Cutting until further notice, on the canal or its last leg.
pub fn closing_cutting(source: Str, from: Str) -> Text {
  source.replace(`"2027-05-04T00:00", "until": "2027-05-04T08:00"`, quoted(from))
}

// The barge would have to wait 120 minutes at the landing.
pub fn two_bridges(
  wharf: Text = mooring("Village Wharf"),
  landing_stay: Int = 114,
  rail_closures: [Text] = [],
) -> Text {
  route([
    reach(30),
    wharf,
    bridge("Road Bridge", 5, ["10:00-10:15"]),
    reach(45),
    mooring("Bridge Landing", max_stay: landing_stay),
    bridge("Rail Bridge", 5, ["13:00-13:15"], rail_closures),
    reach(30),
  ])
}

fn passage(minutes: Int, hours: [Str]) -> List<Text> {
  [member("minutes", "{minutes}"), member("hours", list(hours.map(quoted)))]
}

fn place(kind: Str, name: Str, details: [Text], closures: [Text]) -> Text {
  var members: List<Text> = [member("type", quoted(kind))]
  if not name.is_empty() { members.push(member("name", quoted(name))) }
  members.extend(details)
  if not closures.is_empty() { members.push(member("closures", list(closures))) }
  object(members)
}

fn object(members: [Text]) -> Text { `{` + members.join(", ") + `}` }

fn member(key: Str, value: Str) -> Text { "{quoted(key)}: {value}" }

fn list(items: [Text]) -> Text { "[{items.join(", ")}]" }

fn quoted(text: Str) -> Text { "\"{text}\"" }
