// Times to the minute, as the clocks along the waterway show them.
import time

pub const minutes_per_day = 24 * 60
pub const minutes_per_week = 7 * minutes_per_day

// The years 0 to 9999, which are those that can be read and written.
pub const minutes_in_calendar = 3_652_425 * minutes_per_day

// Times count from 00:00 on 2001-01-01. That's a Monday, so weeks start at multiples of a week.
const epoch = time.Date { year: 2001, month: 1, day: 1 }

// A count of minutes since the epoch, which is negative before it.
pub type Minute = Int

// The minutes from `from` up to `until`, which is the first one that's left out.
pub data Span { from: Minute, until: Minute } where from < until, "must end after it starts"

// Reads a time of day from 00:00 to 23:59, as the minutes since midnight.
pub fn parse_time_of_day(text: Str) -> Int? {
  claim if result is some(minutes) { 0 <= minutes < minutes_per_day }

  if text.size != "00:00".size { return none }
  parsed = try time.TimeOfDay.parse(text)
  parsed.hour * 60 + parsed.minute
}

// Reads "2027-05-03 08:30" or "2027-05-03T08:30".
pub fn parse(text: Str) -> Minute? {
  (date, time_of_day) = text.cut(if text.has('T') { 'T' } else { ' ' })
  days = time.days_between(epoch, try time.Date.parse(date))
  days * minutes_per_day + try parse_time_of_day(try time_of_day)
}

// Writes "2027-05-03 08:30", or returns none outside the years 0 to 9999.
pub fn format(minute: Minute) -> Text? {
  date = try epoch.plus_days(minute.floor_div(minutes_per_day))
  since_midnight = minute.floor_mod(minutes_per_day)
  "{date} {(since_midnight / 60).zero_pad(2)}:{(since_midnight % 60).zero_pad(2)}"
}
