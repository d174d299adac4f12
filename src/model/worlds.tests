// Random voyages to try the model and the library on.
import random
import ../samples
import ./rules { Closure, Kind, Limits, Obstacle, Part, Shift, World }

const every_day: List<Int> = [0, 1, 2, 3, 4, 5, 6]
const longest_day = 18 * 60

// A test that calls this runs four times for its seed: with and without limits at the berths, and
// from the first berth and from part of the way along.
pub fn each_world(seed: u64, is_day_short: Bool = false) -> World {
  world = each_world_from_start(seed, is_day_short)
  if each(false, true) { part_way(world, seed) } else { world }
}

// The two of those in which the barge is at the first berth.
pub fn each_world_from_start(seed: u64, is_day_short: Bool = false) -> World {
  var world = random_world(seed)
  if is_day_short { world = with_short_day(world, seed) }
  if each(false, true) { with_limits(world, seed) } else { world }
}

// Most times are round, so that they often tie, and some are a minute off.
fn about(edit rng: random.Rng, low: Int, high: Int) -> Int {
  nudge = if rng.below(4) == 0 { rng.below(3) - 1 } else { 0 }
  low + 30 * rng.below((high - low) / 30 + 1) + nudge
}

fn random_shift(edit rng: random.Rng) -> Shift {
  var weekdays = every_day
  for _ in 0..rng.below(5) { _ = weekdays.remove(rng.below(weekdays.size)) }
  from = about(edit rng, 240, 1080)
  Shift { weekdays, from, until: (from + about(edit rng, 60, 900)) % 1440 }
}

// Many days are the longest that's allowed, or a minute less, and some of those start at midnight.
fn random_crew_shift(edit rng: random.Rng) -> Shift {
  if rng.below(4) == 0 {
    return Shift { weekdays: every_day, from: 0, until: longest_day }
  }

  from = about(edit rng, 240, 720)
  minutes = if rng.below(6) == 0 { longest_day - rng.below(2) } else { about(edit rng, 600, 1050) }
  Shift { weekdays: every_day, from, until: (from + minutes) % 1440 }
}

fn random_obstacle(edit rng: random.Rng, ready: Int) -> Part {
  kind = Kind.all[rng.below(3)]
  var shifts = List<Shift>(), closures = List<Closure>()
  for _ in 0..=rng.below(3) { shifts.push(random_shift(edit rng)) }
  for _ in 0..rng.below(3) {
    from = ready + about(edit rng, -600, 3000)
    closures.push(Closure { from, until: from + about(edit rng, 30, 1500) })
  }

  // These are rare, so that most long routes can still be sailed to the end.
  endless = if rng.below(15) == 0 { 1 + rng.below(2) } else { 0 }
  for _ in 0..endless {
    closures.push(Closure { from: ready + about(edit rng, -600, 6000), until: none })
  }

  longest = if kind is :reach { 180 } else { 60 }
  minutes = if rng.below(4) == 0 { 1 + rng.below(2) } else { about(edit rng, 30, longest) }
  :obstacle(Obstacle { kind, minutes, shifts, closures })
}

fn random_world(seed: u64) -> World {
  var rng = random.new(seed)
  ready = samples.may("03 00:00") + about(edit rng, 0, 10_080)
  var parts: List<Part> = [:berth(40, Limits {})]
  for berths_left in reverse 0..=rng.below(8) {
    obstacles = if rng.below(6) == 0 { 0 } else { 1 + rng.below(2) }
    for _ in 0..obstacles { parts.push(random_obstacle(edit rng, ready)) }
    metres = if berths_left > 0 and rng.below(5) == 0 { 39 } else { 40 + rng.below(2) }
    parts.push(:berth(metres, Limits {}))
  }

  crew_shift = random_crew_shift(edit rng)
  limit = about(edit rng, 240, 600)
  worked = if rng.below(3) == 0 { 0 } else { about(edit rng, 30, 660) }
  World { parts, barge: 40, limit, crew_shift, ready, worked }
}

// The crew's day is about as long as the longest leg, which often can't be fitted into it.
fn with_short_day(world: World, seed: u64) -> World {
  berths = world.berths()
  var longest = 0
  for leg in 1..berths.size {
    longest = max(longest, world.minutes_between(berths[leg - 1], berths[leg]))
  }

  var rng = random.new(~seed)
  from = about(edit rng, 30, 1410)
  until = (from + (longest + about(edit rng, 0, 60)).clamp(1, longest_day)) % 1440
  World { ..world, crew_shift: Shift { weekdays: every_day, from, until } }
}

fn random_limits(edit rng: random.Rng, ready: Int) -> Limits {
  var limits = Limits { overnight: rng.below(3) > 0 }
  if rng.below(2) == 0 {
    limits.max_stay = about(edit rng, 30, if rng.below(2) == 0 { 180 } else { 2880 })
  }

  for _ in 0..rng.below(3) * rng.below(2) {
    from = ready + about(edit rng, -600, 6000)
    until = from + about(edit rng, 30, 3000)
    limits.closures.push(Closure { from, until: if rng.below(5) == 0 { none } else { until } })
  }

  limits
}

// Puts limits at most of the berths between the ends.
fn with_limits(world: World, seed: u64) -> World {
  var limited = world, rng = random.new(seed +% 1)
  for at in 1..world.parts.size - 1 {
    if edit limited.parts[at] is :berth(_, limits) { limits = random_limits(edit rng, world.ready) }
  }

  limited
}

// Puts the barge at any berth that fits but the last.
fn part_way(world: World, seed: u64) -> World {
  berths = world.berths()
  var rng = random.new(seed +% 2)
  World { ..world, here: berths[rng.below(berths.size - 1)] }
}

// Gives each place between the ends a closure that's over when the barge is ready, often only just.
pub fn with_old_closures(world: World, seed: u64) -> World {
  var marked = world, rng = random.new(seed +% 3)
  for at in 1..world.parts.size - 1 {
    until = world.ready - rng.below(2) * rng.below(5_000_000)
    closure = Closure { from: until - about(edit rng, 30, 3000), until }
    match edit marked.parts[at] {
      :berth(_, limits) => limits.closures.push(closure)
      :obstacle(obstacle) => obstacle.closures.push(closure)
    }
  }

  marked
}

// Closes most berths within days of `ready`, for about that many weeks. It's too long for the
// model.
pub fn with_long_closures(world: World, weeks: Int, seed: u64) -> World {
  var closed = world, rng = random.new(seed +% 4)
  for at in 1..world.parts.size - 1 {
    if edit closed.parts[at] is :berth(_, limits) and rng.below(4) > 0 {
      from = world.ready + about(edit rng, -3000, 6000)
      limits.closures.push(Closure { from, until: from + weeks * 10_080 })
    }
  }

  closed
}
