// When the crew sails, and for how long.
import ./clock { Minute, minutes_per_day }
import ./hours { Period, UpToADay }

// The rest of the 24 hours is the night's rest, which has to be at least six.
pub type CrewDay = Period where it.minutes <= 18 * 60

// From 06:00 to 22:00.
pub const usual_day = Period { start: 6 * 60, minutes: 16 * 60 }

pub type WorkedMinutes = Int where 0 <= it <= minutes_per_day

// What the crew has already sailed and locked on the sailing day in which `as_of` falls.
pub data Worked { minutes: WorkedMinutes, as_of: Minute }

// The crew sails and locks for at most `daily_limit` minutes of each `day`, and rests outside it.
pub data Crew { daily_limit: UpToADay, day: CrewDay = usual_day, worked: Worked? = none }

// Numbers the sailing days. A night has the number of the day before it.
pub fn Crew.day_number(self, minute: Minute) -> Int {
  date = minute.floor_div(minutes_per_day)
  if minute.floor_mod(minutes_per_day) < @day.start { date - 1 } else { date }
}

// Returns how long the crew may still work on the sailing day with that number.
pub fn Crew.limit_on(self, day: Int) -> Int {
  if @worked is some(worked) and @day_number(worked.as_of) == day {
    return max(@daily_limit - worked.minutes, 0)
  }

  @daily_limit
}

// Returns when the minute's sailing day started.
pub fn Crew.morning(self, minute: Minute) -> Minute {
  @day_number(minute) * minutes_per_day + @day.start
}

pub fn Crew.next_morning(self, minute: Minute) -> Minute {
  (@day_number(minute) + 1) * minutes_per_day + @day.start
}

// Returns the minutes until the crew's day is over, which are negative during the night.
pub fn Crew.minutes_until_night(self, minute: Minute) -> Int {
  @day.minutes - (minute - @day.start).floor_mod(minutes_per_day)
}
