// These tests run the real main on a simulated machine.
import server/scenarios { CommandResult, run_command, write_file }
import ./model/as_command {
  options_for, printed_refusal, printed_timetable, printed_windows, route_json, time,
}
import ./model/as_library { crew_of, route_of }
import ./model/rules { World }
import ./model/worlds { each_world, with_old_closures }

const canal: Str = embed "../examples/canal.json"
const usual = "canal.json --length 38.5 --limit 480 --ready 2027-05-03T07:00"

fn with_canal(scene: fn()) {
  scenarios.run(main, autostart: false, files: [("canal.json", canal)], scene)
}

const usual_options = [("--length", "38.5"), ("--limit", "480"), ("--ready", "2027-05-03T07:00")]

// Runs a command on a machine that has the route in route.json. The barge, the crew's limit and the
// ready time are the usual ones, unless `options` gives others. That time is on a Monday.
pub fn run(command: Str, route: Str, options: Str = "", file: Str = "route.json") -> CommandResult {
  var line = "{command} {file}"
  for (name, value) in usual_options {
    if not options.contains(name) { line.add(" {name} {value}") }
  }

  var answer = CommandResult {}
  scenarios.run(main, autostart: false, files: [("route.json", route)], () => {
    answer = run_command("{line} {options}")
  })

  answer
}

pub fn printed(text: Str) -> CommandResult { CommandResult { stdout: text } }

pub fn refusal(exit_code: u8, message: Str) -> CommandResult {
  CommandResult { exit_code, stderr: "barge: {message}\n" }
}

// The options are those after the barge's length and the crew's limit.
fn on_route(source: Str, command: Str, options: Str) -> CommandResult {
  write_file("route.json", source)
  run_command("{command} route.json --length 38.5 --limit 480 {options}")
}

test "a plan can start part of the way along" with scenarios {
  expected = """
    Earliest arrival: 2027-05-04 11:15
    Latest departure with that arrival: 2027-05-03 13:25

    2027-05-03 13:15  leave Mill Wharf
    2027-05-03 13:25  pass Mill Lock (25 min)
    2027-05-03 16:30  pass Station Bridge (5 min)
    2027-05-03 18:25  rest overnight at Grain Basin until 2027-05-04 08:00
    2027-05-04 10:30  pass Harbour Lock (30 min)
    2027-05-04 11:15  arrive at Old Harbour

    450 sailing + 55 locking + 815 waiting = 1320 min

    """
  with_canal(() => {
    expect run_command("plan {usual.replace("07:00", "10:30")} --worked 50 --from 'Mill Wharf'")
      == CommandResult { stdout: expected }
  })
}

test "the other options work from part of the way along" with scenarios {
  expected = """
    Earliest arrival: 2027-05-04 11:15
    Latest departure with that arrival: 2027-05-04 08:00

    2027-05-04 08:00  leave Grain Basin
    2027-05-04 10:30  pass Harbour Lock (30 min)
    2027-05-04 11:15  arrive at Old Harbour

    165 sailing + 30 locking + 0 waiting = 195 min

    """
  options = "--ready 2027-05-03T14:55 --worked 360 --leave-late --from 'Grain Basin'"
  with_canal(() => {
    expect on_route(canal, "plan", options) == CommandResult { stdout: expected }
  })
}

test "windows are only listed for the legs ahead" with scenarios {
  expected = """
    Mill Wharf to Grain Basin (310 min)
      2027-05-03 09:50 to 2027-05-03 09:55
      2027-05-03 13:15 to 2027-05-03 13:25
      2027-05-04 09:45 to 2027-05-04 09:49
    Grain Basin to Old Harbour (195 min)
      2027-05-03 09:50 to 2027-05-03 16:00
      2027-05-04 08:00 to 2027-05-04 09:49

    """
  with_canal(() => {
    expect run_command("windows {usual.replace("07:00", "09:50")} --from 'Mill Wharf'")
      == CommandResult { stdout: expected }
  })
}

// Top Quay is too short, and the lock that shares the mooring's name is closed for good.
const past_village = `
  {"from": {"name": "Top Quay", "max_length": 20},
   "via": [{"type": "reach", "minutes": 30},
           {"type": "lock", "name": "Village", "minutes": 20, "hours": ["09:00-17:00"],
            "closures": [{"from": "2027-05-01T00:00"}]},
           {"type": "reach", "minutes": 30},
           {"type": "mooring", "name": "Village", "max_length": 40},
           {"type": "reach", "minutes": 120},
           {"type": "mooring", "name": "Lock Landing", "max_length": 40, "overnight": false},
           {"type": "lock", "name": "Low Lock", "minutes": 20, "hours": ["09:00-17:00"]},
           {"type": "reach", "minutes": 40}],
   "to": {"name": "Bottom Quay", "max_length": 60}}
  `

test "the places behind the barge play no part, but have to be valid" with scenarios {
  expected = """
    Earliest arrival: 2027-05-04 10:00
    Latest departure with that arrival: 2027-05-04 07:00

    2027-05-04 06:00  leave Village
    2027-05-04 08:00  wait at Lock Landing until 2027-05-04 09:00
    2027-05-04 09:00  pass Low Lock (20 min)
    2027-05-04 10:00  arrive at Bottom Quay

    160 sailing + 20 locking + 60 waiting = 240 min

    """
  options = "--ready 2027-05-03T15:00 --from Village"
  with_canal(() => {
    expect on_route(past_village, "plan", options) == CommandResult { stdout: expected }
    expect on_route(past_village.replace(": 30}", ": 0}"), each("plan", "windows"), options)
      == refusal(2, `the route is invalid: "via[0].minutes": must be 1 to 5259492000`)
  })
}

test "a plan from a landing doesn't spend the night there, and nor does a window" with scenarios {
  options = "--ready 2027-05-03T16:41 --from 'Lock Landing'"
  barred = "Lock Landing to Bottom Quay can't be sailed within the mooring limits at Lock Landing"
  listed = "Lock Landing to Bottom Quay (60 min)\n  no safe departure\n"
  with_canal(() => {
    expect on_route(past_village, "plan", options.replace("16:41", "16:40")).exit_code == 0
    expect on_route(past_village, "plan", options) == refusal(1, barred)
    expect on_route(past_village, "windows", options) == CommandResult { stdout: listed }
  })
}

// W has the limits that are given, and the places in `beyond` come after the lock.
fn past_w(limits: Str, beyond: Str = "") -> Text {
  `
    {"from": {"name": "A", "max_length": 40},
     "via": [{"type": "reach", "minutes": 50},
             {"type": "mooring", "name": "W", "max_length": 40, LIMITS},
             {"type": "reach", "minutes": 10},
             {"type": "lock", "name": "Lock", "minutes": 20, "hours": ["09:00-17:00"]} BEYOND],
     "to": {"name": "Z", "max_length": 40}}
    `
    .replace("LIMITS", limits)
    .replace("BEYOND", beyond)
}

test "no window needs a barred night where the barge is" with scenarios {
  with_canal(() => {
    expect on_route(past_w(`"overnight": false`), "windows", "--ready 2027-05-03T17:00 --from W")
      == CommandResult { stdout: "W to Z (30 min)\n  no safe departure\n" }
  })
}

test "a barge that's spending a barred night has to be ready as the crew's day starts"
    with scenarios {
  source = past_w(`"overnight": false`)
  (night, morning) = ("--ready 2027-05-03T05:45 --from W", "--ready 2027-05-03T06:00 --from W")
  with_canal(() => {
    expect on_route(source, "plan", night)
      == refusal(1, "W to Z can't be sailed within the mooring limits at W")
    expect on_route(source, "windows", night).stdout == "W to Z (30 min)\n  no safe departure\n"
    expect on_route(source, "plan", morning).stdout.contains("2027-05-03 08:50  leave W\n")
    expect on_route(source, "windows", morning).stdout
      == "W to Z (30 min)\n  2027-05-03 08:50 to 2027-05-03 16:30\n"
  })
}

test "a crew that stopped late only gets its rest from a later ready time" with scenarios {
  (ready, departure) = each(("02:00 --worked 480", "06:00"), ("08:00", "08:00"))
  with_canal(() => {
    planned = on_route(canal, "plan", "--from 'Grain Basin' --ready 2027-05-05T{ready}")
    expect planned.stdout.contains("2027-05-05 {departure}  leave Grain Basin\n")
  })
}

test "the longest stay cuts short the first leg's windows, and no later leg's" with scenarios {
  expected = """
    W to Landing (30 min)
      2027-05-03 08:50 to 2027-05-03 09:30
    Landing to Z (40 min)
      2027-05-03 07:30 to 2027-05-03 21:20
      2027-05-04 06:00 to 2027-05-04 21:20
      2027-05-05 06:00 to 2027-05-05 07:29

    """
  beyond = `
    , {"type": "mooring", "name": "Landing", "max_length": 40, "overnight": false, "max_stay": 30},
    {"type": "reach", "minutes": 40}
    `
  source = past_w(`"max_stay": 120`, beyond)
  with_canal(() => {
    expect on_route(source, "windows", "--ready 2027-05-03T07:30 --from W --days 2")
      == CommandResult { stdout: expected }
  })
}

test "the only window from a closed mooring is to leave at once" with scenarios {
  source = past_w(`"closures": [{"from": "2027-05-03T09:00", "until": "2027-05-03T12:00"}]`)
  with_canal(() => {
    expect on_route(source, "windows", "--ready 2027-05-03T10:00 --from W")
      == CommandResult { stdout: "W to Z (30 min)\n  2027-05-03 10:00 to 2027-05-03 10:00\n" }
  })
}

test "the barge has to fit at the mooring that's named" with scenarios {
  with_canal(() => {
    expect run_command("{each("plan", "windows")} {usual} --from \"Anglers' Jetty\"")
      == refusal(1, "the barge doesn't fit at Anglers' Jetty, which takes 15.00 m")
  })
}

const two_visitor_moorings = `
  {"from": {"name": "Top Quay", "max_length": 60},
   "via": [{"type": "reach", "minutes": 30},
           {"type": "mooring", "name": "Visitor Mooring", "max_length": 40},
           {"type": "reach", "minutes": 45},
           {"type": "mooring", "name": "Village Wharf", "max_length": 40},
           {"type": "reach", "minutes": 60},
           {"type": "mooring", "name": "Visitor Mooring", "max_length": 40},
           {"type": "reach", "minutes": 25}],
   "to": {"name": "Bottom Quay", "max_length": 60}}
  `

test "the first mooring may be named, and others may share a name" with scenarios {
  expected = """
    Earliest arrival: 2027-05-03 09:40
    Latest departure with that arrival: 2027-05-03 07:00

    2027-05-03 07:00  leave Top Quay
    2027-05-03 09:40  arrive at Bottom Quay

    160 sailing + 0 locking + 0 waiting = 160 min

    """
  command = "{each("plan", "windows")} {usual.replace("38.5", each("38.5", "61"))}"
  with_canal(() => {
    expect on_route(two_visitor_moorings, "plan", "--ready 2027-05-03T07:00 --from 'Top Quay'")
      == CommandResult { stdout: expected }
    expect run_command("{command} --from 'Town Quay'") == run_command(command)
  })
}

test "a name that's shared, unknown or the last mooring's is bad input" with scenarios {
  command = each("plan", "windows")
  from = "--ready 2027-05-03T07:00 --from"
  with_canal(() => {
    expect on_route(two_visitor_moorings, command, "{from} 'Visitor Mooring'")
      == refusal(2, `--from: more than one mooring is named "Visitor Mooring"`)
    expect on_route(canal, command, "{from} 'Old Harbour'")
      == refusal(2, `--from: "Old Harbour" is the route's last mooring`)
    for name in ["Mill Lock", "mill wharf", ""] {
      expect on_route(canal, command, "{from} '{name}'")
        == refusal(2, "--from: no mooring is named \"{name}\"")
    }

    expect on_route(canal, command, "{from} 'Mill\u{1b}Wharf'")
      == refusal(2, "--from: no mooring is named \"Mill\u{fffd}Wharf\"")
  })
}

fn in_world(world: World, scene: fn()) {
  scenarios.run(main, autostart: false, files: [("route.json", route_json(world))], scene)
}

test "plan prints the model's timetable" (seed: u64, leave_late: Bool) with scenarios {
  world = each_world(seed)
  command = "plan route.json {options_for(world)}" + if leave_late { " --leave-late" } else { "" }

  // The schedule's tests compare the library's refusals and latest departures with the model's.
  planned = voyage.plan(route_of(world), 40, crew_of(world), world.ready) catch _ {
    in_world(world, () => {
      refused = run_command(command)
      expect refused.exit_code == 1 and refused.stdout == ""
    })

    return
  }

  expected = "Earliest arrival: {time(planned.soonest.arrival)}\n"
    + "Latest departure with that arrival: {time(planned.latest.departure)}\n\n"
    + printed_timetable(world, if leave_late { planned.latest.departure } else { world.ready })
  in_world(world, () => {
    expect run_command(command) == CommandResult { stdout: expected }
  })
}

test "a refusal names the first stretch or leg that can't be sailed, and a true reason" (
  seed: u64,
  is_day_short: Bool,
) with scenarios {
  world = each_world(seed, is_day_short)
  truths = world.true_refusals().map(truth => refusal(1, printed_refusal(world, truth)))
  in_world(world, () => {
    answered = run_command("plan route.json {options_for(world)}")
    if truths.is_empty() { expect answered.exit_code == 0 } else { expect truths.has(answered) }
  })
}

test "windows prints the model's windows" (seed: u64, is_two_days: Bool) with scenarios {
  world = each_world(seed)
  days = if is_two_days { 2 } else { 1 }
  in_world(world, () => {
    expect run_command("windows route.json {options_for(world)} --days {days}")
      == CommandResult { stdout: printed_windows(world, days) }
  })
}

test "a closure that's over when the barge is ready changes no answer" (seed: u64) with scenarios {
  world = each_world(seed)
  in_world(world, () => {
    write_file("marked.json", route_json(with_old_closures(world, seed)))
    for command in ["plan", "plan --leave-late", "windows"] {
      expect run_command("{command} marked.json {options_for(world)}")
        == run_command("{command} route.json {options_for(world)}")
    }
  })
}
