// A slow model of SPEC.md that goes a minute at a time, and random voyages to try it on. Its rules
// call nothing of the library's.
import random
import ./clock { Span }
import ./crew { Crew, Worked }
import ./hours { Period }
import ./route { Kind, Length, Place, Route, Section }
import ./samples

// These are minutes of the day, and `until` is the smaller if the hours run past midnight.
pub data Shift { weekdays: List<Int>, from: Int, until: Int }
pub data Closure { from: Int, until: Int? }
pub data Obstacle { kind: Kind, minutes: Int, shifts: List<Shift>, closures: List<Closure> }
pub type Part = berth(metres: Int) | obstacle(Obstacle)

// The first part and the last are berths that fit.
pub data World {
  parts: List<Part>,
  barge: Int,
  limit: Int,
  crew_shift: Shift,
  ready: Int,
  worked: Int,
}

const every_day: List<Int> = [0, 1, 2, 3, 4, 5, 6]
const longest_day = 18 * 60

fn Shift.includes(self, minute: Int) -> Bool {
  day = minute / 1440
  time = minute % 1440
  if @from < @until { return @weekdays.has(day % 7) and @from <= time < @until }
  (time >= @from and @weekdays.has(day % 7)) or (time < @until and @weekdays.has((day - 1) % 7))
}

fn closed_for_good(closures: [Closure]) -> Int? {
  closures.filter(closure => closure.until is none).map(closure => closure.from).min()
}

fn Obstacle.is_usable(self, minute: Int) -> Bool {
  (@kind is :reach or @shifts.any(shift => shift.includes(minute)))
    and not @closures.any(
      closure => closure.from <= minute and (closure.until is not some(end) or minute < end)
    )
}

// Returns the positions of the parts where the barge may lie.
pub fn World.berths(self) -> List<Int> {
  var berths = List<Int>()
  for at, part in @parts {
    if part is :berth(metres) and metres >= @barge { berths.push(at) }
  }

  berths
}

// The crew's limit starts again at this minute.
pub fn World.is_morning(self, minute: Int) -> Bool { minute % 1440 == @crew_shift.from }

pub fn World.has_morning_after(self, from: Int, until: Int) -> Bool {
  any minute in from + 1..=until { @is_morning(minute) }
}

// What the crew had worked before the voyage, on the day of a minute from `ready` on.
pub fn World.worked_before(self, minute: Int) -> Int {
  if @has_morning_after(@ready, minute) { 0 } else { min(@worked, @limit) }
}

fn World.minutes_between(self, from: Int, to: Int) -> Int {
  @parts[from..to].sum(part => if part is :obstacle(each) { each.minutes } else { 0 })
}

// Sails from one berth to the next, and returns the arrival if nothing forbids it.
pub fn World.run(self, from: Int, to: Int, departure: Int) -> Int? {
  // Even a move that takes no time is made in the crew's day, or as it ends.
  if not @crew_shift.includes(departure) and not @crew_shift.includes(departure - 1) { return none }

  var now = departure
  for part in @parts[from..to] {
    :obstacle(obstacle) = part else continue
    for _ in 0..obstacle.minutes {
      if not @crew_shift.includes(now) or not obstacle.is_usable(now) { return none }
      now += 1
    }
  }

  if now - departure <= @limit { now } else { none }
}

// Tries every way of waiting and sailing from `start` on, and returns the first arrival that's no
// later than `horizon`.
pub fn World.first_arrival(self, start: Int, horizon: Int) -> Int? {
  berths = @berths()

  // For each berth, the least that the crew can have worked today with the barge lying there.
  var least_worked: List<Int?> = List.filled(berths.size, none)
  var arrivals = Map<(Int, Int), List<Int>>()
  least_worked[0] = @worked_before(start)
  for now in start..=horizon {
    for berth in 0..berths.size {
      for worked in arrivals.swap_remove((now, berth)) else [] {
        least_worked[berth] = min(worked, least_worked[berth] else worked)
      }

      if least_worked[berth] is none { break }
      if berth == berths.size - 1 { return now }
      if @is_morning(now) { least_worked[berth] = @worked_before(now) }
      arrival = @run(berths[berth], berths[berth + 1], now) else continue
      worked = (least_worked[berth] else panic("the barge can be there")) + arrival - now
      if worked <= @limit {
        arrivals.get_or_insert((arrival, berth + 1), []).push(worked)
      }
    }
  }

  none
}

// Leaves each berth at the first minute that nothing forbids, and returns when each leg starts and
// ends. It gives up at a leg that it will never be able to sail.
pub fn World.prompt_legs(self, start: Int) -> List<(Int, Int)> {
  berths = @berths()
  var legs = List<(Int, Int)>(), now = start, worked = @worked_before(start)

  // Every dated closure is over within a week of `ready`, and after that each week is like the
  // last.
  while legs.size < berths.size - 1
      and now < max(legs.last()?.1 else start, @ready + 7 * 1440) + 8 * 1440 {
    if @is_morning(now) { worked = @worked_before(now) }
    arrival = @run(berths[legs.size], berths[legs.size + 1], now)
    if arrival is some(end) and worked + end - now <= @limit {
      legs.push((now, end))
      worked += end - now
      now = end
    } else {
      now += 1
    }
  }

  legs
}

// Returns the runs of minutes in `period` at which the barge can sail from one berth to the next.
pub fn World.windows(self, from: Int, to: Int, period: Span) -> List<Span> {
  var windows = List<Span>()
  for minute in period.from..period.until {
    arrival = @run(from, to, minute) else continue
    if @worked_before(minute) + arrival - minute > @limit { continue }
    if windows.last()?.until == minute {
      windows[windows.size - 1].until = minute + 1
    } else {
      windows.push(Span { from: minute, until: minute + 1 })
    }
  }

  windows
}

// Most times are round, so that they often tie, and some are a minute off.
fn about(edit rng: random.Rng, low: Int, high: Int) -> Int {
  nudge = if rng.below(4) == 0 { rng.below(3) - 1 } else { 0 }
  low + 30 * rng.below((high - low) / 30 + 1) + nudge
}

fn random_shift(edit rng: random.Rng) -> Shift {
  var weekdays = every_day
  for _ in 0..rng.below(5) { _ = weekdays.remove(rng.below(weekdays.size)) }
  from = about(edit rng, 240, 1080)
  Shift { weekdays, from, until: (from + about(edit rng, 60, 900)) % 1440 }
}

// Many days are the longest that's allowed, or a minute less, and some of those start at midnight.
fn random_crew_shift(edit rng: random.Rng) -> Shift {
  if rng.below(4) == 0 {
    return Shift { weekdays: every_day, from: 0, until: longest_day }
  }

  from = about(edit rng, 240, 720)
  minutes = if rng.below(6) == 0 { longest_day - rng.below(2) } else { about(edit rng, 600, 1050) }
  Shift { weekdays: every_day, from, until: (from + minutes) % 1440 }
}

fn random_obstacle(edit rng: random.Rng, ready: Int) -> Part {
  kind = Kind.all[rng.below(3)]
  var shifts = List<Shift>(), closures = List<Closure>()
  for _ in 0..=rng.below(3) { shifts.push(random_shift(edit rng)) }
  for _ in 0..rng.below(3) {
    from = ready + about(edit rng, -600, 3000)
    closures.push(Closure { from, until: from + about(edit rng, 30, 1500) })
  }

  // These are rare, so that most long routes can still be sailed to the end.
  endless = if rng.below(15) == 0 { 1 + rng.below(2) } else { 0 }
  for _ in 0..endless {
    closures.push(Closure { from: ready + about(edit rng, -600, 6000), until: none })
  }

  longest = if kind is :reach { 180 } else { 60 }
  minutes = if rng.below(4) == 0 { 1 + rng.below(2) } else { about(edit rng, 30, longest) }
  :obstacle(Obstacle { kind, minutes, shifts, closures })
}

pub fn random_world(seed: u64) -> World {
  var rng = random.new(seed)
  ready = samples.may("03 00:00") + about(edit rng, 0, 10_080)
  var parts: List<Part> = [:berth(40)]
  for berths_left in reverse 0..=rng.below(8) {
    obstacles = if rng.below(6) == 0 { 0 } else { 1 + rng.below(2) }
    for _ in 0..obstacles { parts.push(random_obstacle(edit rng, ready)) }
    parts.push(:berth(if berths_left > 0 and rng.below(5) == 0 { 39 } else { 40 + rng.below(2) }))
  }

  crew_shift = random_crew_shift(edit rng)
  limit = about(edit rng, 240, 600)
  worked = if rng.below(3) == 0 { 0 } else { about(edit rng, 30, 660) }
  World { parts, barge: 40, limit, crew_shift, ready, worked }
}

// The crew's day is about as long as the longest leg, which often can't be fitted into it.
pub fn random_world_with_short_day(seed: u64) -> World {
  world = random_world(seed)
  berths = world.berths()
  var longest = 0
  for leg in 1..berths.size {
    longest = max(longest, world.minutes_between(berths[leg - 1], berths[leg]))
  }

  var rng = random.new(~seed)
  from = about(edit rng, 30, 1410)
  until = (from + (longest + about(edit rng, 0, 60)).clamp(1, longest_day)) % 1440
  World { ..world, crew_shift: Shift { weekdays: every_day, from, until } }
}

// The rest puts a world in the library's terms.

fn Shift.times(self) -> Text {
  [@from, @until].map(time => "{(time / 60).zero_pad(2)}:{(time % 60).zero_pad(2)}").join("-")
}

fn Shift.line(self) -> Text {
  names = ["mon", "tue", "wed", "thu", "fri", "sat", "sun"]
  "{@weekdays.map(day => names[day]).join(",")} {@times()}"
}

fn Part.place(self, name: Str) -> Place {
  match self {
    :berth(metres) => samples.mooring(name, Length.units(metres * 100))
    :obstacle(Obstacle { kind, minutes, shifts, closures }) => {
      lines = if kind is :reach { ["00:00-24:00"] } else { shifts.map(shift => shift.line()) }
      :section(Section {
        kind,
        name,
        minutes,
        hours: samples.weekly(lines.map(line => line[..])),
        closures: closures.filter_map(each => Span { from: each.from, until: try each.until }),
        closed_from: closed_for_good(closures),
      })
    }
  }
}

// Each place between the ends is named by its position.
pub fn World.route(self) -> Route {
  samples.through(List.filled_by(@parts.size - 2, at => @parts[at + 1].place("{at + 1}")))
}

pub fn World.crew(self) -> Crew {
  day: Period = hours.parse_period(@crew_shift.times()) else panic("that's a period")
  Crew { daily_limit: @limit, day, worked: Worked { minutes: @worked, as_of: @ready } }
}

// And this puts it in the command's.

pub fn time(minute: Int) -> Text { clock.format(minute) else panic("that's in the calendar") }

fn json_object(members: [(Str, Text)]) -> Text {
  `{` + members.map(((key, value)) => "\"{key}\": {value}").join(", ") + `}`
}

fn json_list(items: [Text]) -> Text { "[{items.join(", ")}]" }

fn quoted(text: Str) -> Text { "\"{text}\"" }

fn Closure.json(self) -> Text {
  var members: List<(Str, Text)> = [("from", quoted(time(@from)))]
  if @until is some(end) { members.push(("until", quoted(time(end)))) }
  json_object(members)
}

fn Part.json(self, name: Str) -> Text {
  var members: List<(Str, Text)> = [("name", quoted(name))]
  match self {
    :berth(metres) => members.append([("type", quoted("mooring")), ("max_length", "{metres}")])
    :obstacle(Obstacle { kind, minutes, shifts, closures }) => {
      members.append([
        ("type", quoted(kind.name)),
        ("minutes", "{minutes}"),
        ("closures", json_list(closures.map(closure => closure.json()))),
      ])
      if kind is not :reach {
        members.push(("hours", json_list(shifts.map(shift => quoted(shift.line())))))
      }
    }
  }

  json_object(members)
}

// Every place is named by its position.
pub fn World.route_json(self) -> Text {
  last = @parts.size - 1
  json_object([
    ("from", json_object([("name", quoted("0")), ("max_length", "{@barge}")])),
    ("via", json_list(List.filled_by(last - 1, at => @parts[at + 1].json("{at + 1}")))),
    ("to", json_object([("name", quoted("{last}")), ("max_length", "{@barge}")])),
  ])
}

pub fn World.options(self) -> Text {
  "--length {@barge} --limit {@limit} --ready '{time(@ready)}' --day {@crew_shift.times()}"
    + " --worked {@worked}"
}

// Sails from `start` on, and writes out the timetable and its totals as README.md shows them.
pub fn World.printed_timetable(self, start: Int) -> Text {
  berths = @berths()
  legs = @prompt_legs(start)
  departure = legs[0].0
  var text = "{time(departure)}  leave 0\n", now = departure, sailing = 0, locking = 0, waiting = 0
  for leg, (leaves, _) in legs {
    if now < leaves {
      activity = if @has_morning_after(now, leaves) { "rest overnight" } else { "wait" }
      text.add("{time(now)}  {activity} at {berths[leg]} until {time(leaves)}\n")
      waiting += leaves - now
      now = leaves
    }

    for at in berths[leg]..berths[leg + 1] {
      :obstacle(Obstacle { kind, minutes, .. }) = @parts[at] else continue
      if kind is not :reach { text.add("{time(now)}  pass {at} ({minutes} min)\n") }
      if kind is :lock { locking += minutes } else { sailing += minutes }
      now += minutes
    }
  }

  text.add("{time(now)}  arrive at {@parts.size - 1}\n\n")
  text + "{sailing} sailing + {locking} locking + {waiting} waiting = {now - departure} min\n"
}

pub fn World.printed_windows(self, days: Int) -> Text {
  berths = @berths()
  var text = ""
  for leg in 1..berths.size {
    (from, to) = (berths[leg - 1], berths[leg])
    text.add("{from} to {to} ({@minutes_between(from, to)} min)\n")

    windows = @windows(from, to, Span { from: @ready, until: @ready + days * 1440 })
    for window in windows {
      text.add("  {time(window.from)} to {time(window.until - 1)}\n")
    }

    if windows.is_empty() { text.add("  no safe departure\n") }
  }

  text
}

// Returns each true sentence that says why the first leg that the barge can't sail can't be, and
// nothing if there's no such leg.
pub fn World.true_refusals(self) -> List<Text> {
  berths = @berths()
  sailed = @prompt_legs(@ready).size
  if sailed == berths.size - 1 { return [] }

  (from, to) = (berths[sailed], berths[sailed + 1])
  run = "{from} to {to} takes {@minutes_between(from, to)} min with no mooring between that fits"
  @true_reasons(from, to).map(reason => "{run}, and {reason}")
}

fn World.without_closures(self) -> World {
  var open = self
  for edit part in open.parts {
    if edit part is :obstacle(obstacle) { obstacle.closures = [] }
  }

  open
}

fn World.true_reasons(self, from: Int, to: Int) -> List<Text> {
  open = @without_closures()
  if any minute in @ready..@ready + 7 * 1440 { open.run(from, to, minute) is not none } {
    var places = List<Text>()
    for at in from..to {
      if @parts[at] is :obstacle(each) and closed_for_good(each.closures) is some(start) {
        places.push("at {at} from {time(start)}")
      }
    }

    return ["is closed until further notice {places.join(", and ")}"]
  }

  minutes = @minutes_between(from, to)
  day_minutes = (@crew_shift.until - @crew_shift.from - 1).floor_mod(1440) + 1
  var reasons = List<Text>()
  if minutes > @limit { reasons.push("the daily limit is {@limit} min") }
  if minutes > day_minutes { reasons.push("the crew's day is {day_minutes} min") }

  // Then `run` can only have found something shut, or gone outside the crew's day.
  if reasons.is_empty() {
    reasons.push(
      "no run that starts and ends within one crew's day finds each lock and bridge open"
    )
  }

  reasons
}
