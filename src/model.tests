// A slow model of SPEC.md that goes a minute at a time, and random voyages to try it on. Its rules
// call nothing of the library's.
import random
import ./clock { Span }
import ./crew { Crew, Worked }
import ./hours { Period }
import ./route { Kind, Length, Mooring, Place, Route, Section }
import ./samples

// These are minutes of the day, and `until` is the smaller if the hours run past midnight.
pub data Shift { weekdays: List<Int>, from: Int, until: Int }
pub data Closure { from: Int, until: Int? }
pub data Obstacle { kind: Kind, minutes: Int, shifts: List<Shift>, closures: List<Closure> }
pub data Limits { overnight: Bool = true, max_stay: Int? = none, closures: List<Closure> = [] }
pub type Part = berth(metres: Int, Limits) | obstacle(Obstacle)

// The first part and the last are berths that fit, and have no limits.
pub data World {
  parts: List<Part>,
  barge: Int,
  limit: Int,
  crew_shift: Shift,
  ready: Int,
  worked: Int,
  here: Int = 0,  // The position of the berth where the barge is at `ready`, which fits it.
}

const every_day: List<Int> = [0, 1, 2, 3, 4, 5, 6]
const longest_day = 18 * 60

fn Shift.includes(self, minute: Int) -> Bool {
  day = minute / 1440
  time = minute % 1440
  if @from < @until { return @weekdays.has(day % 7) and @from <= time < @until }
  (time >= @from and @weekdays.has(day % 7)) or (time < @until and @weekdays.has((day - 1) % 7))
}

fn closed_for_good(closures: [Closure]) -> Int? {
  closures.filter(closure => closure.until is none).map(closure => closure.from).min()
}

fn is_closed(closures: [Closure], minute: Int) -> Bool {
  closures.any(
    closure => closure.from <= minute and (closure.until is not some(end) or minute < end)
  )
}

fn Obstacle.is_usable(self, minute: Int) -> Bool {
  (@kind is :reach or @shifts.any(shift => shift.includes(minute)))
    and not is_closed(@closures, minute)
}

// Returns the positions of the parts where the barge may lie.
pub fn World.berths(self) -> List<Int> {
  var berths = List<Int>()
  for at, part in @parts {
    if at >= @here and part is :berth(metres, _) and metres >= @barge { berths.push(at) }
  }

  berths
}

// The crew's limit starts again at this minute.
pub fn World.is_morning(self, minute: Int) -> Bool { minute % 1440 == @crew_shift.from }

pub fn World.has_morning_after(self, from: Int, until: Int) -> Bool {
  any minute in from + 1..=until { @is_morning(minute) }
}

// What the crew had worked before the voyage, on the day of a minute from `ready` on.
pub fn World.worked_before(self, minute: Int) -> Int {
  if @has_morning_after(@ready, minute) { 0 } else { min(@worked, @limit) }
}

fn World.is_free(self, at: Int) -> Bool {
  :berth(_, limits) = @parts[at] else panic("that's a berth")
  to_come = limits.closures.filter(closure => closure.until is not some(end) or end > @ready)
  Limits { ..limits, closures: to_come } == Limits {}
}

// A barge may lie at the berth through this minute, as one of a stay that's at least `stay` long.
pub fn World.may_lie(self, at: Int, minute: Int, stay: Int) -> Bool {
  :berth(_, limits) = @parts[at] else panic("that's a berth")
  (limits.overnight or not @is_morning(minute + 1))
    and stay <= (limits.max_stay else stay)
    and not is_closed(limits.closures, minute)
}

// Returns the berths from the start of a leg's stretch to its end.
fn World.stretch(self, leg: Int) -> List<Int> {
  berths = @berths()
  var first = leg, last = leg + 1
  while first > 0 and not @is_free(berths[first]) { first -= 1 }
  while not @is_free(berths[last]) { last += 1 }
  berths[first..=last]
}

fn World.minutes_between(self, from: Int, to: Int) -> Int {
  @parts[from..to].sum(part => if part is :obstacle(each) { each.minutes } else { 0 })
}

// Sails from one berth to the next, and returns the arrival if nothing forbids it.
pub fn World.run(self, from: Int, to: Int, departure: Int) -> Int? {
  // Even a move that takes no time is made in the crew's day, or as it ends.
  if not @crew_shift.includes(departure) and not @crew_shift.includes(departure - 1) { return none }

  var now = departure
  for part in @parts[from..to] {
    :obstacle(obstacle) = part else continue
    for _ in 0..obstacle.minutes {
      if not @crew_shift.includes(now) or not obstacle.is_usable(now) { return none }
      now += 1
    }
  }

  if now - departure <= @limit { now } else { none }
}

// One way of lying at a berth, with the minutes worked on one side of the stay, and the time at
// that end of it.
data Stay { work: Int, end: Int }

// With the same work, a shorter stay is allowed whenever a longer one is.
fn add_shorter(edit stays: List<Stay>, stay: Stay) {
  stays.retain(each => each.work < stay.work)
  stays.push(stay)
}

// Tries every way of waiting and sailing that doesn't cast off before `start`, and returns the
// first arrival at each berth that's reached by `horizon`.
fn World.first_arrivals(self, start: Int, horizon: Int) -> List<Int> {
  berths = @berths()
  var lying = List.filled(berths.size, List<Stay>()), firsts = List<Int>()
  var arrivals = Map<(Int, Int), Int>()
  arrivals[(@ready, 0)] = @worked_before(@ready)
  for now in @ready..=horizon {
    if now > @last_hope(start, firsts.size) { break }
    for berth, at in berths {
      edit stays = lying[berth]
      stays.retain(stay => @may_lie(at, now - 1, now - stay.end))
      if @is_morning(now) {
        for edit stay in stays { stay.work = @worked_before(now) }
      }

      if arrivals.swap_remove((now, berth)) is some(work) {
        add_shorter(edit stays, Stay { work, end: now })
        if berth == firsts.size { firsts.push(now) }
        if firsts.size == berths.size { return firsts }
      }

      if now < start { continue }
      least = stays.min_by(stay => stay.work) else continue
      arrival = @run(at, berths[berth + 1], now) else continue
      worked = least.work + arrival - now
      if worked <= @limit { arrivals[(arrival, berth + 1)] = worked }
    }
  }

  firsts
}

// Every dated closure is over within a week of `ready`, and after that each week is like the last.
// So if some legs can be sailed at all from `start` on, they can be by this time.
fn World.last_hope(self, start: Int, legs: Int) -> Int {
  max(start, @ready + 7 * 1440) + 8 * legs * 1440
}

pub fn World.first_arrival(self, start: Int, horizon: Int) -> Int? {
  @first_arrivals(start, horizon).get(@berths().size - 1)
}

// Goes back a minute at a time from `horizon`. For each leg between the berths, and each minute
// from `start` on, it returns the least that a crew which leaves then has to work that day to get
// to the last berth in time, or none if it can't.
fn World.work_needed(self, berths: [Int], start: Int, horizon: Int) -> List<List<Int?>> {
  var needed = List<List<Int?>>(), on_arrival: List<Int?> = List.filled(horizon + 1 - start, 0)
  for leg in reverse 0..berths.size - 1 {
    var on_leaving: List<Int?> = List.filled(on_arrival.size, none)
    for now in start..=horizon {
      arrival = @run(berths[leg], berths[leg + 1], now) else continue
      if arrival > horizon { break }
      work = arrival - now + (on_arrival[arrival - start] else continue)
      if work <= @limit { on_leaving[now - start] = work }
    }

    var stays = List<Stay>()
    for now in reverse start..=horizon {
      stays.retain(stay => @may_lie(berths[leg], now, stay.end - now))
      if @is_morning(now + 1) {
        for edit stay in stays { stay.work = 0 }
      }

      if on_leaving[now - start] is some(work) { add_shorter(edit stays, Stay { work, end: now }) }
      on_arrival[now - start] = stays.min_by(stay => stay.work)?.work
    }

    needed.insert(0, on_leaving)
  }

  needed
}

// Leaves each berth at the first minute that still allows the earliest arrival, and returns when
// each leg starts and ends.
pub fn World.prompt_legs(self, start: Int) -> List<(Int, Int)> {
  berths = @berths()
  arrival = @first_arrival(start, Int.max_value()) else panic("there's a voyage")
  needed = @work_needed(berths, start, arrival)
  var legs = List<(Int, Int)>(), now = start, worked = @worked_before(start)
  while legs.size < berths.size - 1 {
    if @is_morning(now) { worked = @worked_before(now) }
    if needed[legs.size][now - start] is some(work) and worked + work <= @limit {
      end = now + @minutes_between(berths[legs.size], berths[legs.size + 1])
      legs.push((now, end))
      worked += end - now
      now = end
    } else {
      now += 1
    }
  }

  legs
}

// Returns, for each leg, the runs of minutes in `period` at which the barge can leave and get to
// the end of that leg's stretch. It also has to lie where it is until the first leg's.
pub fn World.windows(self, period: Span) -> List<List<Span>> {
  var listed = List<List<Span>>()
  while listed.size < @berths().size - 1 {
    stretch = @stretch(listed.size)
    horizon = if stretch.size == 2 {
      period.until + 1440
    } else {
      @last_hope(period.until, stretch.size - 2)
    }

    for needed in @work_needed(stretch, period.from, horizon) {
      var windows = List<Span>()
      for minute in period.from..period.until {
        if listed.is_empty()
            and minute > @ready
            and not @may_lie(@here, minute - 1, minute - @ready) {
          break
        }

        work = needed[minute - period.from] else continue
        if @worked_before(minute) + work > @limit { continue }
        if windows.last()?.until == minute {
          windows[windows.size - 1].until = minute + 1
        } else {
          windows.push(Span { from: minute, until: minute + 1 })
        }
      }

      listed.push(windows)
    }
  }

  listed
}

// Most times are round, so that they often tie, and some are a minute off.
fn about(edit rng: random.Rng, low: Int, high: Int) -> Int {
  nudge = if rng.below(4) == 0 { rng.below(3) - 1 } else { 0 }
  low + 30 * rng.below((high - low) / 30 + 1) + nudge
}

fn random_shift(edit rng: random.Rng) -> Shift {
  var weekdays = every_day
  for _ in 0..rng.below(5) { _ = weekdays.remove(rng.below(weekdays.size)) }
  from = about(edit rng, 240, 1080)
  Shift { weekdays, from, until: (from + about(edit rng, 60, 900)) % 1440 }
}

// Many days are the longest that's allowed, or a minute less, and some of those start at midnight.
fn random_crew_shift(edit rng: random.Rng) -> Shift {
  if rng.below(4) == 0 {
    return Shift { weekdays: every_day, from: 0, until: longest_day }
  }

  from = about(edit rng, 240, 720)
  minutes = if rng.below(6) == 0 { longest_day - rng.below(2) } else { about(edit rng, 600, 1050) }
  Shift { weekdays: every_day, from, until: (from + minutes) % 1440 }
}

fn random_obstacle(edit rng: random.Rng, ready: Int) -> Part {
  kind = Kind.all[rng.below(3)]
  var shifts = List<Shift>(), closures = List<Closure>()
  for _ in 0..=rng.below(3) { shifts.push(random_shift(edit rng)) }
  for _ in 0..rng.below(3) {
    from = ready + about(edit rng, -600, 3000)
    closures.push(Closure { from, until: from + about(edit rng, 30, 1500) })
  }

  // These are rare, so that most long routes can still be sailed to the end.
  endless = if rng.below(15) == 0 { 1 + rng.below(2) } else { 0 }
  for _ in 0..endless {
    closures.push(Closure { from: ready + about(edit rng, -600, 6000), until: none })
  }

  longest = if kind is :reach { 180 } else { 60 }
  minutes = if rng.below(4) == 0 { 1 + rng.below(2) } else { about(edit rng, 30, longest) }
  :obstacle(Obstacle { kind, minutes, shifts, closures })
}

pub fn random_world(seed: u64) -> World {
  var rng = random.new(seed)
  ready = samples.may("03 00:00") + about(edit rng, 0, 10_080)
  var parts: List<Part> = [:berth(40, Limits {})]
  for berths_left in reverse 0..=rng.below(8) {
    obstacles = if rng.below(6) == 0 { 0 } else { 1 + rng.below(2) }
    for _ in 0..obstacles { parts.push(random_obstacle(edit rng, ready)) }
    metres = if berths_left > 0 and rng.below(5) == 0 { 39 } else { 40 + rng.below(2) }
    parts.push(:berth(metres, Limits {}))
  }

  crew_shift = random_crew_shift(edit rng)
  limit = about(edit rng, 240, 600)
  worked = if rng.below(3) == 0 { 0 } else { about(edit rng, 30, 660) }
  World { parts, barge: 40, limit, crew_shift, ready, worked }
}

// The crew's day is about as long as the longest leg, which often can't be fitted into it.
pub fn random_world_with_short_day(seed: u64) -> World {
  world = random_world(seed)
  berths = world.berths()
  var longest = 0
  for leg in 1..berths.size {
    longest = max(longest, world.minutes_between(berths[leg - 1], berths[leg]))
  }

  var rng = random.new(~seed)
  from = about(edit rng, 30, 1410)
  until = (from + (longest + about(edit rng, 0, 60)).clamp(1, longest_day)) % 1440
  World { ..world, crew_shift: Shift { weekdays: every_day, from, until } }
}

fn random_limits(edit rng: random.Rng, ready: Int) -> Limits {
  var limits = Limits { overnight: rng.below(3) > 0 }
  if rng.below(2) == 0 {
    limits.max_stay = about(edit rng, 30, if rng.below(2) == 0 { 180 } else { 2880 })
  }

  for _ in 0..rng.below(3) * rng.below(2) {
    from = ready + about(edit rng, -600, 6000)
    until = from + about(edit rng, 30, 3000)
    limits.closures.push(Closure { from, until: if rng.below(5) == 0 { none } else { until } })
  }

  limits
}

// Returns the world as it is, or with limits at most of its berths.
pub fn World.limited_if(self, has_limits: Bool, seed: u64) -> World {
  var limited = self, rng = random.new(seed +% 1)
  for at in 1..@parts.size - 1 {
    if has_limits and edit limited.parts[at] is :berth(_, limits) {
      limits = random_limits(edit rng, @ready)
    }
  }

  limited
}

// Gives each place between the ends a closure that's over when the barge is ready, often only just.
pub fn World.with_old_closures(self, seed: u64) -> World {
  var marked = self, rng = random.new(seed +% 3)
  for at in 1..@parts.size - 1 {
    until = @ready - rng.below(2) * rng.below(5_000_000)
    closure = Closure { from: until - about(edit rng, 30, 3000), until }
    match edit marked.parts[at] {
      :berth(_, limits) => limits.closures.push(closure)
      :obstacle(obstacle) => obstacle.closures.push(closure)
    }
  }

  marked
}

// Closes most berths within days of `ready`, for about that many weeks. It's too long for the
// model.
pub fn World.with_long_closures(self, weeks: Int, seed: u64) -> World {
  var closed = self, rng = random.new(seed +% 4)
  for at in 1..@parts.size - 1 {
    if edit closed.parts[at] is :berth(_, limits) and rng.below(4) > 0 {
      from = @ready + about(edit rng, -3000, 6000)
      limits.closures.push(Closure { from, until: from + weeks * 10_080 })
    }
  }

  closed
}

// Returns the world as it is, or with the barge at any berth that fits but the last.
pub fn World.part_way_if(self, is_part_way: Bool, seed: u64) -> World {
  if not is_part_way { return self }
  berths = @berths()
  var rng = random.new(seed +% 2)
  World { ..self, here: berths[rng.below(berths.size - 1)] }
}

// The rest puts a world in the library's terms.

fn Shift.times(self) -> Text {
  [@from, @until].map(time => "{(time / 60).zero_pad(2)}:{(time % 60).zero_pad(2)}").join("-")
}

fn Shift.line(self) -> Text {
  names = ["mon", "tue", "wed", "thu", "fri", "sat", "sun"]
  "{@weekdays.map(day => names[day]).join(",")} {@times()}"
}

fn dated(closures: [Closure]) -> List<Span> {
  closures.filter_map(each => Span { from: each.from, until: try each.until })
}

fn Part.place(self, name: Str) -> Place {
  match self {
    :berth(metres, Limits { overnight, max_stay, closures }) => :mooring(Mooring {
      name,
      max_length: Length.units(metres * 100),
      overnight,
      max_stay,
      closures: dated(closures),
      closed_from: closed_for_good(closures),
    })
    :obstacle(Obstacle { kind, minutes, shifts, closures }) => {
      lines = if kind is :reach { ["00:00-24:00"] } else { shifts.map(shift => shift.line()) }
      :section(Section {
        kind,
        name,
        minutes,
        hours: samples.weekly(lines.map(line => line[..])),
        closures: dated(closures),
        closed_from: closed_for_good(closures),
      })
    }
  }
}

// Each place between the ends is named by its position.
pub fn World.route(self) -> Route {
  whole = samples.through(List.filled_by(@parts.size - 2, at => @parts[at + 1].place("{at + 1}")))
  if @here == 0 { return whole }
  whole.starting_at("{@here}") catch _ { panic("one berth has that name") }
}

pub fn World.crew(self) -> Crew {
  day: Period = hours.parse_period(@crew_shift.times()) else panic("that's a period")
  Crew { daily_limit: @limit, day, worked: Worked { minutes: @worked, as_of: @ready } }
}

// And this puts it in the command's.

pub fn time(minute: Int) -> Text { clock.format(minute) else panic("that's in the calendar") }

fn json_object(members: [(Str, Text)]) -> Text {
  `{` + members.map(((key, value)) => "\"{key}\": {value}").join(", ") + `}`
}

fn json_list(items: [Text]) -> Text { "[{items.join(", ")}]" }

fn quoted(text: Str) -> Text { "\"{text}\"" }

fn Closure.json(self) -> Text {
  var members: List<(Str, Text)> = [("from", quoted(time(@from)))]
  if @until is some(end) { members.push(("until", quoted(time(end)))) }
  json_object(members)
}

fn Part.json(self, name: Str) -> Text {
  var members: List<(Str, Text)> = [("name", quoted(name))]
  match self {
    :berth(metres, Limits { overnight, max_stay, closures }) => {
      members.append([("type", quoted("mooring")), ("max_length", "{metres}")])
      if not overnight { members.push(("overnight", "false")) }
      if max_stay is some(minutes) { members.push(("max_stay", "{minutes}")) }
      if not closures.is_empty() {
        members.push(("closures", json_list(closures.map(closure => closure.json()))))
      }
    }
    :obstacle(Obstacle { kind, minutes, shifts, closures }) => {
      members.append([
        ("type", quoted(kind.name)),
        ("minutes", "{minutes}"),
        ("closures", json_list(closures.map(closure => closure.json()))),
      ])
      if kind is not :reach {
        members.push(("hours", json_list(shifts.map(shift => quoted(shift.line())))))
      }
    }
  }

  json_object(members)
}

// Every place is named by its position.
pub fn World.route_json(self) -> Text {
  last = @parts.size - 1
  json_object([
    ("from", json_object([("name", quoted("0")), ("max_length", "{@barge}")])),
    ("via", json_list(List.filled_by(last - 1, at => @parts[at + 1].json("{at + 1}")))),
    ("to", json_object([("name", quoted("{last}")), ("max_length", "{@barge}")])),
  ])
}

pub fn World.options(self) -> Text {
  "--length {@barge} --limit {@limit} --ready '{time(@ready)}' --day {@crew_shift.times()}"
    + " --worked {@worked}"
    + if @here > 0 { " --from {@here}" } else { "" }
}

// Sails from `start` on, and writes out the timetable and its totals as README.md shows them.
pub fn World.printed_timetable(self, start: Int) -> Text {
  berths = @berths()
  legs = @prompt_legs(start)
  departure = legs[0].0
  var text = "{time(departure)}  leave {@here}\n"
  var now = departure, sailing = 0, locking = 0, waiting = 0
  for leg, (leaves, _) in legs {
    if now < leaves {
      activity = if @has_morning_after(now, leaves) { "rest overnight" } else { "wait" }
      text.add("{time(now)}  {activity} at {berths[leg]} until {time(leaves)}\n")
      waiting += leaves - now
      now = leaves
    }

    for at in berths[leg]..berths[leg + 1] {
      :obstacle(Obstacle { kind, minutes, .. }) = @parts[at] else continue
      if kind is not :reach { text.add("{time(now)}  pass {at} ({minutes} min)\n") }
      if kind is :lock { locking += minutes } else { sailing += minutes }
      now += minutes
    }
  }

  text.add("{time(now)}  arrive at {@parts.size - 1}\n\n")
  text + "{sailing} sailing + {locking} locking + {waiting} waiting = {now - departure} min\n"
}

pub fn World.printed_windows(self, days: Int) -> Text {
  berths = @berths()
  var text = ""
  for leg, windows in @windows(Span { from: @ready, until: @ready + days * 1440 }) {
    (from, to) = (berths[leg], berths[leg + 1])
    text.add("{from} to {to} ({@minutes_between(from, to)} min)\n")
    for window in windows {
      text.add("  {time(window.from)} to {time(window.until - 1)}\n")
    }

    if windows.is_empty() { text.add("  no safe departure\n") }
  }

  text
}

fn World.legs_sailed(self) -> Int { @first_arrivals(@ready, Int.max_value()).size - 1 }

// Returns each true sentence that says why the barge can't get through the first stretch that it
// can't, and nothing if there's no such stretch.
pub fn World.true_refusals(self) -> List<Text> {
  berths = @berths()
  var sailed = @legs_sailed()
  if sailed == berths.size - 1 { return [] }

  stretch = @stretch(sailed)
  limited = stretch.filter(at => not @is_free(at))
  if not limited.is_empty() {
    end = stretch[stretch.size - 1]
    var lifted = World { ..self, parts: @parts[..=end] }
    for at in limited { lifted.parts[at] = :berth(@barge, Limits {}) }
    sailed = lifted.legs_sailed()
    if berths[sailed] == end {
      names = limited.map(at => "{at}").join(", ")
      return ["{stretch[0]} to {end} can't be sailed within the mooring limits at {names}"]
    }
  }

  (from, to) = (berths[sailed], berths[sailed + 1])
  run = "{from} to {to} takes {@minutes_between(from, to)} min with no mooring between that fits"
  @true_reasons(from, to).map(reason => "{run}, and {reason}")
}

fn World.without_closures(self) -> World {
  var open = self
  for edit part in open.parts {
    if edit part is :obstacle(obstacle) { obstacle.closures = [] }
  }

  open
}

fn World.true_reasons(self, from: Int, to: Int) -> List<Text> {
  open = @without_closures()
  if any minute in @ready..@ready + 7 * 1440 { open.run(from, to, minute) is not none } {
    var places = List<Text>()
    for at in from..to {
      if @parts[at] is :obstacle(each) and closed_for_good(each.closures) is some(start) {
        places.push("at {at} from {time(start)}")
      }
    }

    return ["is closed until further notice {places.join(", and ")}"]
  }

  minutes = @minutes_between(from, to)
  day_minutes = (@crew_shift.until - @crew_shift.from - 1).floor_mod(1440) + 1
  var reasons = List<Text>()
  if minutes > @limit { reasons.push("the daily limit is {@limit} min") }
  if minutes > day_minutes { reasons.push("the crew's day is {day_minutes} min") }

  // Then `run` can only have found something shut, or gone outside the crew's day.
  if reasons.is_empty() {
    reasons.push(
      "no run that starts and ends within one crew's day finds each lock and bridge open"
    )
  }

  reasons
}
