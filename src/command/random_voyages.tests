// Compares the command with the model, on random voyages.
import server/scenarios { CommandResult }
import ../main { printed, refusal, run }
import ../model/as_command {
  options_for, printed_refusal, printed_timetable, printed_windows, route_json, time,
}
import ../model/as_library { crew_of, route_of }
import ../model/rules { World }
import ../model/worlds { each_world }
import ../voyage

with scenarios

fn run_in(world: World, command: Str, options: Str = "") -> CommandResult {
  run(command, route_json(world), "{options_for(world)} {options}")
}

test "plan prints the model's timetable" (seed: u64, leave_late: Bool) {
  world = each_world(seed)
  answered = run_in(world, "plan", if leave_late { "--leave-late" } else { "" })

  // The schedule's tests compare the library's refusals and latest departures with the model's.
  planned = voyage.plan(route_of(world), 40, crew_of(world), world.ready) catch _ {
    expect answered.exit_code == 1 and answered.stdout == ""
    return
  }

  expected = "Earliest arrival: {time(planned.soonest.arrival)}\n"
    + "Latest departure with that arrival: {time(planned.latest.departure)}\n\n"
    + printed_timetable(world, if leave_late { planned.latest.departure } else { world.ready })
  expect answered == printed(expected)
}

test "a refusal names the first stretch or leg that can't be sailed, and a true reason" (
  seed: u64,
  is_day_short: Bool,
) {
  world = each_world(seed, is_day_short)
  truths = world.true_refusals().map(truth => refusal(1, printed_refusal(world, truth)))
  answered = run_in(world, "plan")
  if truths.is_empty() { expect answered.exit_code == 0 } else { expect truths.has(answered) }
}

test "windows prints the model's windows" (seed: u64, is_two_days: Bool) {
  world = each_world(seed)
  days = if is_two_days { 2 } else { 1 }
  expect run_in(world, "windows", "--days {days}") == printed(printed_windows(world, days))
}
