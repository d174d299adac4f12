// When the crew sails, and for how long.
import ./clock { Minute, minutes_per_day }
import ./hours { Period, UpToADay }

// The rest of the 24 hours is the night's rest, which has to be at least six.
pub type CrewDay = Period where it.minutes <= 18 * 60

// From 06:00 to 22:00.
pub const usual_day = Period { start: 6 * 60, minutes: 16 * 60 }

// The crew sails and locks for at most `daily_limit` minutes of each `day`, and rests outside it.
pub data Crew { daily_limit: UpToADay, day: CrewDay = usual_day }

// Numbers the sailing days. A night has the number of the day before it.
pub fn Crew.day_number(self, minute: Minute) -> Int {
  (minute - @day.start).floor_div(minutes_per_day)
}

pub fn Crew.next_morning(self, minute: Minute) -> Minute {
  (@day_number(minute) + 1) * minutes_per_day + @day.start
}

// Returns the minutes until the crew's day is over, which are negative during the night.
pub fn Crew.minutes_until_night(self, minute: Minute) -> Int {
  @day.minutes - (minute - @day.start).floor_mod(minutes_per_day)
}
