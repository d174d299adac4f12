// The command that drives the library.
import cli
import io
import json
import system
import ./clock { Minute, Span }
import ./crew { Crew, CrewDay, Worked, WorkedMinutes }
import ./hours { UpToADay }
import ./report
import ./route { Length, Route }
import ./route_file { TimeText }
import ./schedule
import ./voyage
import ./windows { route_windows }

type Days = Int where 1 <= it <= clock.minutes_in_calendar / clock.minutes_per_day
type PeriodText = Text where hours.parse_period(it) is not none, "must be hours like 06:00-22:00"

type DayText = PeriodText
  where parse_day(it) is not none, "must be at most 18 hours, to leave a night's rest"

// Times a barge's voyage through locks and bridges.
data Options {
  length: Length,             // the barge's length
  limit: UpToADay,            // the most that the crew sails and locks in a day
  ready: TimeText,            // when the barge can leave, as in 2027-05-03T07:00
  from: Text?,                // the mooring where the barge is then, if it isn't the route's first
  day: DayText?,              // the crew's day of up to 18 hours, if it isn't 06:00-22:00
  worked: WorkedMinutes = 0,  // what the crew has already sailed and locked that day
  command: Command,
}

type Command =
  // find the earliest arrival, its stops and the latest departure
  | plan(route: cli.File, PlanOptions)
  // list when the barge can safely leave each mooring that fits it
  | windows(route: cli.File, WindowsOptions)

data PlanOptions {
  leave_late: Bool,  // show the timetable for the latest departure
}

data WindowsOptions {
  days: Days = 1,  // how many days to list, from when the barge is ready
}

Options is cli.Cli {
  length as "--length METRES"
  limit as "--limit MINUTES"
  ready as "--ready TIME"
  from as "--from NAME"
  day as "--day HOURS"
  worked as "--worked MINUTES"
  command as "COMMAND"
}

PlanOptions is cli.Cli
WindowsOptions is cli.Cli

const no_voyage: u8 = 1
const bad_input: u8 = 2
const lost_output: u8 = 3

// The library is only ever asked about the barge, the crew and the time that the skipper gave.
claim before voyage.plan(_, barge, crew, ready) {
  any cli.read<Options>(_, _, _, _, _) returned options {
    barge == options.length and is_given_crew(crew, options) and clock.parse(options.ready) == ready
  }
}

claim before Route.legs(_, barge) {
  any cli.read<Options>(_, _, _, _, _) returned options { barge == options.length }
}

claim before route_windows(_, crew, period) {
  any cli.read<Options>(_, _, _, _, _) returned options {
    is_given_crew(crew, options)
      and clock.parse(options.ready) == period.from
      and options.command is :windows(_, wanted)
      and period.until == period.from + wanted.days * 24 * 60
  }
}

spec fn is_given_crew(crew: Crew, options: Options) -> Bool {
  crew.daily_limit == options.limit
    and crew.worked is some(worked)
    and worked.minutes == options.worked
    and clock.parse(options.ready) == worked.as_of
    and match options.day {
      some(text) => hours.parse_period(text) == crew.day
      none => crew.day.start == 6 * 60 and crew.day.start + crew.day.minutes == 22 * 60
    }
}

fn parse_day(text: Str) -> CrewDay? { CrewDay.of(try hours.parse_period(text)) }

fn Options.ready_time(self) -> Minute { route_file.read_time(@ready) }

fn Options.crew(self) -> Crew {
  claim is_given_crew(result, self)

  day = match @day {
    some(text) => parse_day(text) else panic("a DayText is a crew's day")
    none => crew.usual_day
  }

  worked = Worked { minutes: @worked, as_of: @ready_time() }
  Crew { daily_limit: @limit, day, worked }
}

// Returns the part of the route that's ahead of the barge.
fn read_route(file: cli.File, from: Text?) -> Route {
  whole = route_file.parse(io.read(file.path()))
  name = from else return whole
  whole.starting_at(name)
}

fn answer(options: Options) -> Text {
  ready = options.ready_time()
  match options.command {
    :plan(file, wanted) => {
      waterway = read_route(file, options.from)
      plan = voyage.plan(waterway, options.length, options.crew(), ready)
      report.describe_plan(
        waterway,
        plan,
        if wanted.leave_late { plan.latest } else { plan.soonest },
      )
    }
    :windows(file, wanted) => {
      period = Span { from: ready, until: ready + wanted.days * clock.minutes_per_day }
      legs = read_route(file, options.from).legs(options.length)
      listed = route_windows(legs, options.crew(), period)
      List
        .filled_by(legs.size, index => report.describe_windows(legs[index], listed[index]))
        .join("")
    }
  }
}

fn stop_with(exit_code: u8, message: Str) -> u8 {
  io.report(exit_code, "barge: {system.unquoted_line(message)}")
}

fn main() -> u8 {
  options = cli.read<Options>("barge") catch e { return cli.report(e) }
  text = answer(options) catch e {
    return match e {
      io.Error(problem) => stop_with(bad_input, "{problem}")
      json.Error(problem) => stop_with(bad_input, "the route is invalid: {problem}")
      route.BadStart(problem) =>
        stop_with(bad_input, "--from: {report.describe_bad_start(problem)}")
      report.PastCalendar(_) => stop_with(bad_input, "the answer runs past the year 9999")
      route.MooringTooShort(short) => stop_with(no_voyage, report.describe_too_short(short.mooring))
      schedule.Impassable(stuck) =>
        stop_with(no_voyage, report.describe_impassable(stuck.leg, options.crew()))
      schedule.MooringLimits(stuck) =>
        stop_with(no_voyage, report.describe_mooring_limits(stuck.stretch, options.ready_time()))
    }
  }

  io.with_stdout(add => add(text)) catch e {
    return stop_with(lost_output, "the output is incomplete: {e}")
  }

  0
}
