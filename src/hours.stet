// Opening hours, which repeat every week.
import ./clock { Minute, minutes_per_day, minutes_per_week }

pub type MinuteOfDay = Int where 0 <= it < minutes_per_day
pub type MinuteOfWeek = Int where 0 <= it < minutes_per_week
pub type UpToADay = Int where 1 <= it <= minutes_per_day
pub type UpToAWeek = Int where 1 <= it <= minutes_per_week

// A part of a day, which may run on past midnight.
pub data Period { start: MinuteOfDay, minutes: UpToADay }

// A part of every week, whose start counts from Monday 00:00. Openings may touch or overlap.
pub data Opening { start: MinuteOfWeek, minutes: UpToAWeek }

pub const always_open = Opening { start: 0, minutes: minutes_per_week }

type Weekday = mon | tue | wed | thu | fri | sat | sun

pub spec fn is_open(hours: [Opening], minute: Int) -> Bool {
  any opening in hours {
    (minute - opening.start).floor_mod(minutes_per_week) < opening.minutes
  }
}

// Returns the first minute from `from` on that's outside the hours, looking no further than
// `until`.
pub fn open_until(hours: [Opening], from: Minute, until: Minute) -> Minute {
  require from <= until

  claim from <= result <= until
  claim every minute in from..result { is_open(hours, minute) }
  claim result == until or not is_open(hours, result)

  var reached = from
  while reached < until {
    opening = hours.first_where(each => each.minutes_left(reached) > 0) else return reached
    reached += opening.minutes_left(reached)
  }

  until
}

// This is zero or less if the opening doesn't cover the minute.
fn Opening.minutes_left(self, minute: Minute) -> Int {
  @minutes - (minute - @start).floor_mod(minutes_per_week)
}

// Returns when a place that's shut next opens. One that never does is shut for the week ahead too.
pub fn shut_until(hours: [Opening], from: Minute) -> Minute {
  proved require not is_open(hours, from)

  claim from < result
  claim every minute in from..result { not is_open(hours, minute) }

  var wait = minutes_per_week
  for opening in hours {
    wait = min(wait, (opening.start - from).floor_mod(minutes_per_week))
  }

  from + wait
}

// Reads "07:00-19:00", "22:00-02:00" or "00:00-24:00". It refuses "07:00-07:00", which could mean
// all day or not at all.
pub fn parse_period(text: Str) -> Period? {
  (first, some(last)) = text.cut('-') else return none
  start = try clock.parse_time_of_day(first)
  end = if last == "24:00" { minutes_per_day } else { try clock.parse_time_of_day(last) }
  minutes = if end < start { end + minutes_per_day - start } else { end - start }
  Period { start, minutes: try UpToADay.of(minutes) }
}

// Reads "mon", "mon-fri" or "sat-mon", as days since Monday.
fn parse_days(text: Str) -> List<Int>? {
  (first_name, last_name) = text.cut('-')
  first = Int(try Weekday.from_name(first_name))
  last = Int(try Weekday.from_name(last_name else first_name))
  List.filled_by((last - first).floor_mod(7) + 1, later => (first + later) % 7)
}

// Reads "mon-wed,sat 07:00-19:00", or a period by itself for every day. The days are those on which
// the period starts.
pub fn parse(text: Str) -> List<Opening>? {
  (days, times) = match text.cut(' ') {
    (before, some(after)) => (before, after)
    (_, none) => ("mon-sun", text)
  }

  period = try parse_period(times)
  var openings = List<Opening>()
  for range in days.split(',') {
    for day in try parse_days(range) {
      openings.push(Opening {
        start: day * minutes_per_day + period.start,
        minutes: period.minutes,
      })
    }
  }

  openings
}
