// A slow model of SPEC.md that goes a minute at a time. It imports nothing, so that it can't share
// a mistake with the library.

pub type Kind = reach | lock | bridge

// These are minutes of the day, and `until` is the smaller if the hours run past midnight.
pub data Shift { weekdays: List<Int>, from: Int, until: Int }
pub data Closure { from: Int, until: Int? }
pub data Obstacle { kind: Kind, minutes: Int, shifts: List<Shift>, closures: List<Closure> }
pub data Limits { overnight: Bool = true, max_stay: Int? = none, closures: List<Closure> = [] }
pub type Part = berth(metres: Int, Limits) | obstacle(Obstacle)

// The first part and the last are berths that fit, and have no limits.
pub data World {
  parts: List<Part>,
  barge: Int,
  limit: Int,
  crew_shift: Shift,
  ready: Int,
  worked: Int,
  here: Int = 0,  // The position of the berth where the barge is at `ready`, which fits it.
}

fn Shift.includes(self, minute: Int) -> Bool {
  day = minute / 1440
  time = minute % 1440
  if @from < @until { return @weekdays.has(day % 7) and @from <= time < @until }
  (time >= @from and @weekdays.has(day % 7)) or (time < @until and @weekdays.has((day - 1) % 7))
}

pub fn closed_for_good(closures: [Closure]) -> Int? {
  closures.filter(closure => closure.until is none).map(closure => closure.from).min()
}

fn is_closed(closures: [Closure], minute: Int) -> Bool {
  closures.any(
    closure => closure.from <= minute and (closure.until is not some(end) or minute < end)
  )
}

fn Obstacle.is_usable(self, minute: Int) -> Bool {
  (@kind is :reach or @shifts.any(shift => shift.includes(minute)))
    and not is_closed(@closures, minute)
}

// Returns the positions of the parts where the barge may lie.
pub fn World.berths(self) -> List<Int> {
  var berths = List<Int>()
  for at, part in @parts {
    if at >= @here and part is :berth(metres, _) and metres >= @barge { berths.push(at) }
  }

  berths
}

// The crew's limit starts again at this minute.
pub fn World.is_morning(self, minute: Int) -> Bool { minute % 1440 == @crew_shift.from }

pub fn World.has_morning_after(self, from: Int, until: Int) -> Bool {
  any minute in from + 1..=until { @is_morning(minute) }
}

// What the crew had worked before the voyage, on the day of a minute from `ready` on.
pub fn World.worked_before(self, minute: Int) -> Int {
  if @has_morning_after(@ready, minute) { 0 } else { min(@worked, @limit) }
}

fn World.is_free(self, at: Int) -> Bool {
  :berth(_, limits) = @parts[at] else panic("that's a berth")
  to_come = limits.closures.filter(closure => closure.until is not some(end) or end > @ready)
  Limits { ..limits, closures: to_come } == Limits {}
}

// A barge may lie at the berth through this minute, as one of a stay that's at least `stay` long.
pub fn World.may_lie(self, at: Int, minute: Int, stay: Int) -> Bool {
  :berth(_, limits) = @parts[at] else panic("that's a berth")
  (limits.overnight or not @is_morning(minute + 1))
    and stay <= (limits.max_stay else stay)
    and not is_closed(limits.closures, minute)
}

// Returns the berths from the start of a leg's stretch to its end.
fn World.stretch(self, leg: Int) -> List<Int> {
  berths = @berths()
  var first = leg, last = leg + 1
  while first > 0 and not @is_free(berths[first]) { first -= 1 }
  while not @is_free(berths[last]) { last += 1 }
  berths[first..=last]
}

pub fn World.minutes_between(self, from: Int, to: Int) -> Int {
  @parts[from..to].sum(part => if part is :obstacle(each) { each.minutes } else { 0 })
}

// Sails from one berth to the next, and returns the arrival if nothing forbids it.
pub fn World.run(self, from: Int, to: Int, departure: Int) -> Int? {
  // Even a move that takes no time is made in the crew's day, or as it ends.
  if not @crew_shift.includes(departure) and not @crew_shift.includes(departure - 1) { return none }

  var now = departure
  for part in @parts[from..to] {
    :obstacle(obstacle) = part else continue
    for _ in 0..obstacle.minutes {
      if not @crew_shift.includes(now) or not obstacle.is_usable(now) { return none }
      now += 1
    }
  }

  if now - departure <= @limit { now } else { none }
}

// One way of lying at a berth, with the minutes worked on one side of the stay, and the time at
// that end of it.
data Stay { work: Int, end: Int }

// With the same work, a shorter stay is allowed whenever a longer one is.
fn add_shorter(edit stays: List<Stay>, stay: Stay) {
  stays.retain(each => each.work < stay.work)
  stays.push(stay)
}

// Tries every way of waiting and sailing that doesn't cast off before `start`, and returns the
// first arrival at each berth that's reached by `horizon`.
fn World.first_arrivals(self, start: Int, horizon: Int) -> List<Int> {
  berths = @berths()
  var lying = List.filled(berths.size, List<Stay>()), firsts = List<Int>()
  var arrivals = Map<(Int, Int), Int>()
  arrivals[(@ready, 0)] = @worked_before(@ready)
  for now in @ready..=horizon {
    if now > @last_hope(start, firsts.size) { break }
    for berth, at in berths {
      edit stays = lying[berth]
      stays.retain(stay => @may_lie(at, now - 1, now - stay.end))
      if @is_morning(now) {
        for edit stay in stays { stay.work = @worked_before(now) }
      }

      if arrivals.swap_remove((now, berth)) is some(work) {
        add_shorter(edit stays, Stay { work, end: now })
        if berth == firsts.size { firsts.push(now) }
        if firsts.size == berths.size { return firsts }
      }

      if now < start { continue }
      least = stays.min_by(stay => stay.work) else continue
      arrival = @run(at, berths[berth + 1], now) else continue
      worked = least.work + arrival - now
      if worked <= @limit { arrivals[(arrival, berth + 1)] = worked }
    }
  }

  firsts
}

// Every dated closure is over within a week of `ready`, and after that each week is like the last.
// So if some legs can be sailed at all from `start` on, they can be by this time.
fn World.last_hope(self, start: Int, legs: Int) -> Int {
  max(start, @ready + 7 * 1440) + 8 * legs * 1440
}

pub fn World.first_arrival(self, start: Int, horizon: Int) -> Int? {
  @first_arrivals(start, horizon).get(@berths().size - 1)
}

// Goes back a minute at a time from `horizon`. For each leg between the berths, and each minute
// from `start` on, it returns the least that a crew which leaves then has to work that day to get
// to the last berth in time, or none if it can't.
fn World.work_needed(self, berths: [Int], start: Int, horizon: Int) -> List<List<Int?>> {
  var needed = List<List<Int?>>(), on_arrival: List<Int?> = List.filled(horizon + 1 - start, 0)
  for leg in reverse 0..berths.size - 1 {
    var on_leaving: List<Int?> = List.filled(on_arrival.size, none)
    for now in start..=horizon {
      arrival = @run(berths[leg], berths[leg + 1], now) else continue
      if arrival > horizon { break }
      work = arrival - now + (on_arrival[arrival - start] else continue)
      if work <= @limit { on_leaving[now - start] = work }
    }

    var stays = List<Stay>()
    for now in reverse start..=horizon {
      stays.retain(stay => @may_lie(berths[leg], now, stay.end - now))
      if @is_morning(now + 1) {
        for edit stay in stays { stay.work = 0 }
      }

      if on_leaving[now - start] is some(work) { add_shorter(edit stays, Stay { work, end: now }) }
      on_arrival[now - start] = stays.min_by(stay => stay.work)?.work
    }

    needed.insert(0, on_leaving)
  }

  needed
}

// Leaves each berth at the first minute that still allows the earliest arrival, and returns when
// each leg starts and ends.
pub fn World.prompt_legs(self, start: Int) -> List<(Int, Int)> {
  berths = @berths()
  arrival = @first_arrival(start, Int.max_value()) else panic("there's a voyage")
  needed = @work_needed(berths, start, arrival)
  var legs = List<(Int, Int)>(), now = start, worked = @worked_before(start)
  while legs.size < berths.size - 1 {
    if @is_morning(now) { worked = @worked_before(now) }
    if needed[legs.size][now - start] is some(work) and worked + work <= @limit {
      end = now + @minutes_between(berths[legs.size], berths[legs.size + 1])
      legs.push((now, end))
      worked += end - now
      now = end
    } else {
      now += 1
    }
  }

  legs
}

// The minutes from `from` up to `until`, which is left out.
pub data Window { from: Int, until: Int }

// Returns, for each leg, the runs of minutes in the days from `ready` at which the barge can leave
// and get to the end of that leg's stretch. It also has to lie where it is until the first leg's.
pub fn World.windows(self, days: Int) -> List<List<Window>> {
  end = @ready + days * 1440
  var listed = List<List<Window>>()
  while listed.size < @berths().size - 1 {
    stretch = @stretch(listed.size)
    horizon = if stretch.size == 2 { end + 1440 } else { @last_hope(end, stretch.size - 2) }

    for needed in @work_needed(stretch, @ready, horizon) {
      var windows = List<Window>()
      for minute in @ready..end {
        if listed.is_empty()
            and minute > @ready
            and not @may_lie(@here, minute - 1, minute - @ready) {
          break
        }

        work = needed[minute - @ready] else continue
        if @worked_before(minute) + work > @limit { continue }
        if windows.last()?.until == minute {
          windows[windows.size - 1].until = minute + 1
        } else {
          windows.push(Window { from: minute, until: minute + 1 })
        }
      }

      listed.push(windows)
    }
  }

  listed
}

// Why the barge can't get from one berth to another. Places are given by their positions.
pub data Refusal { from: Int, to: Int, reason: Reason }

pub type Reason =
  | mooring_limits(berths: List<Int>)
  | closed(places_and_times: List<(Int, Int)>)
  | over_limit
  | over_day(day_minutes: Int)
  | no_open_run

fn World.legs_sailed(self) -> Int { @first_arrivals(@ready, Int.max_value()).size - 1 }

// Returns each true reason why the barge can't get through the first stretch that it
// can't, and nothing if there's no such stretch.
pub fn World.true_refusals(self) -> List<Refusal> {
  berths = @berths()
  var sailed = @legs_sailed()
  if sailed == berths.size - 1 { return [] }

  stretch = @stretch(sailed)
  limited = stretch.filter(at => not @is_free(at))
  if not limited.is_empty() {
    end = stretch[stretch.size - 1]
    var lifted = World { ..self, parts: @parts[..=end] }
    for at in limited { lifted.parts[at] = :berth(@barge, Limits {}) }
    sailed = lifted.legs_sailed()
    if berths[sailed] == end {
      return [Refusal { from: stretch[0], to: end, reason: :mooring_limits(limited) }]
    }
  }

  (from, to) = (berths[sailed], berths[sailed + 1])
  @true_reasons(from, to).map(reason => Refusal { from, to, reason })
}

fn World.without_closures(self) -> World {
  var open = self
  for edit part in open.parts {
    if edit part is :obstacle(obstacle) { obstacle.closures = [] }
  }

  open
}

fn World.true_reasons(self, from: Int, to: Int) -> List<Reason> {
  open = @without_closures()
  if any minute in @ready..@ready + 7 * 1440 { open.run(from, to, minute) is not none } {
    var places = List<(Int, Int)>()
    for at in from..to {
      if @parts[at] is :obstacle(each) and closed_for_good(each.closures) is some(start) {
        places.push((at, start))
      }
    }

    return [:closed(places)]
  }

  minutes = @minutes_between(from, to)
  day_minutes = (@crew_shift.until - @crew_shift.from - 1).floor_mod(1440) + 1
  var reasons = List<Reason>()
  if minutes > @limit { reasons.push(:over_limit) }
  if minutes > day_minutes { reasons.push(:over_day(day_minutes)) }

  // Then `run` can only have found something shut, or gone outside the crew's day.
  if reasons.is_empty() { reasons.push(:no_open_run) }
  reasons
}
