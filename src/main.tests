// These tests run the real main on a simulated machine.
import server/scenarios { CommandResult, run_command, write_file }
import ./model/as_command {
  options_for, printed_refusal, printed_timetable, printed_windows, route_json, time,
}
import ./model/as_library { crew_of, route_of }
import ./model/rules { World }
import ./model/worlds { each_world, with_old_closures }

const canal: Str = embed "../examples/canal.json"
const usual = "canal.json --length 38.5 --limit 480 --ready 2027-05-03T07:00"

fn with_canal(scene: fn()) {
  scenarios.run(main, autostart: false, files: [("canal.json", canal)], scene)
}

const usual_options = [("--length", "38.5"), ("--limit", "480"), ("--ready", "2027-05-03T07:00")]

// Runs a command on a machine that has the route in route.json. The barge, the crew's limit and the
// ready time are the usual ones, unless `options` gives others. That time is on a Monday.
pub fn run(command: Str, route: Str, options: Str = "", file: Str = "route.json") -> CommandResult {
  var line = "{command} {file}"
  for (name, value) in usual_options {
    if not options.contains(name) { line.add(" {name} {value}") }
  }

  var answer = CommandResult {}
  scenarios.run(main, autostart: false, files: [("route.json", route)], () => {
    answer = run_command("{line} {options}")
  })

  answer
}

pub fn printed(text: Str) -> CommandResult { CommandResult { stdout: text } }

pub fn refusal(exit_code: u8, message: Str) -> CommandResult {
  CommandResult { exit_code, stderr: "barge: {message}\n" }
}

// The options are those after the barge's length and the crew's limit.
fn on_route(source: Str, command: Str, options: Str) -> CommandResult {
  write_file("route.json", source)
  run_command("{command} route.json --length 38.5 --limit 480 {options}")
}

const from_grain_basin = `
  {"from": {"name": "Grain Basin", "max_length": 80},
   "via": [{"type": "reach", "name": "Deep Cutting", "minutes": 150,
            "closures": [{"from": "2027-05-04T00:00", "until": "2027-05-04T08:00"}]},
           {"type": "lock", "name": "Harbour Lock", "minutes": 30, "hours": ["07:00-19:00"]},
           {"type": "reach", "minutes": 15}],
   "to": {"name": "Old Harbour", "max_length": 110}}
  `

// Closes Deep Cutting until further notice.
fn closing(route: Str, from: Str) -> Text {
  route.replace(`"2027-05-04T00:00", "until": "2027-05-04T08:00"`, "\"{from}\"")
}

const last_run = "Grain Basin to Old Harbour takes 195 min with no mooring between that fits"

test "a barge that gets past as a place closes for good has its plan" with scenarios {
  expected = """
    Earliest arrival: 2027-05-04 09:15
    Latest departure with that arrival: 2027-05-03 12:35

    2027-05-03 07:00  leave Town Quay
    2027-05-03 07:50  wait at Mill Wharf until 2027-05-03 09:45
    2027-05-03 09:55  pass Mill Lock (25 min)
    2027-05-03 13:00  pass Station Bridge (5 min)
    2027-05-03 14:55  rest overnight at Grain Basin until 2027-05-04 06:00
    2027-05-04 08:30  pass Harbour Lock (30 min)
    2027-05-04 09:15  arrive at Old Harbour

    500 sailing + 55 locking + 1020 waiting = 1575 min

    """
  with_canal(() => {
    write_file("canal.json", closing(canal, "2027-05-04T08:30"))
    expect run_command("plan {usual}") == CommandResult { stdout: expected }
  })
}

test "one that's a minute too late is told which place is closed, and from when" with scenarios {
  with_canal(() => {
    write_file("canal.json", closing(canal, "2027-05-04T08:29"))
    expect run_command("plan {usual}") == refusal(
      1,
      "{last_run}, and is closed until further notice at Deep Cutting from 2027-05-04 08:29",
    )

    listed = run_command("windows {usual} --days 30")
    expect listed.exit_code == 0
    expect listed.stdout.ends_with("(195 min)\n  2027-05-03 07:00 to 2027-05-03 16:00\n")
  })
}

test "each place on the leg that's closed for good is named, even one with no name" with scenarios {
  closed_twice = closing(canal, "0000-01-01T00:00")
    .replace(`"minutes": 15}`, `"minutes": 15, "closures": [{"from": "9999-12-31T23:59"}]}`)
  places = "at Deep Cutting from 0000-01-01 00:00, and at a reach from 9999-12-31 23:59"
  with_canal(() => {
    write_file("canal.json", closed_twice)
    expect run_command("plan {usual}")
      == refusal(1, "{last_run}, and is closed until further notice {places}")
  })
}

test "a leg that couldn't be sailed even without its closures keeps its reason" with scenarios {
  closed = closing(from_grain_basin, "2027-05-01T00:00")
  options = each("--limit 194", "--limit 480 --day 08:00-11:14", "--limit 480 --day 19:00-06:00")
  command = "plan canal.json --length 38.5 --ready 2027-05-03T07:00 {options}"
  with_canal(() => {
    write_file("canal.json", from_grain_basin)
    refused = run_command(command)
    write_file("canal.json", closed)
    expect refused.exit_code == 1 and run_command(command) == refused
  })
}

test "the closure is the reason if the minutes worked keep the barge from getting past"
    with scenarios {
  closed = closing(from_grain_basin, "2027-05-04T00:00")
  with_canal(() => {
    expect on_route(closed, "plan", "--ready 2027-05-03T07:00 --worked 285").exit_code == 0
    expect on_route(closed, "plan", "--ready 2027-05-03T07:00 --worked 286") == refusal(
      1,
      "{last_run}, and is closed until further notice at Deep Cutting from 2027-05-04 00:00",
    )
  })
}

// Both moorings take the extra fields that are given.
fn to_low_lock(wharf: Str, landing: Str, hours: Str) -> Text {
  `
    {"from": {"name": "Top Quay", "max_length": 60},
     "via": [{"type": "reach", "minutes": 60},
             {"type": "mooring", "name": "Village Wharf", "max_length": 40 WHARF},
             {"type": "reach", "minutes": 120},
             {"type": "mooring", "name": "Lock Landing", "max_length": 40, "overnight": false LANDING},
             {"type": "lock", "name": "Low Lock", "minutes": 20, "hours": ["HOURS"]},
             {"type": "reach", "minutes": 40}],
     "to": {"name": "Bottom Quay", "max_length": 60}}
    `
    .replace("WHARF", wharf)
    .replace("LANDING", landing)
    .replace("HOURS", hours)
}

test "the night is spent short of a landing" with scenarios {
  expected = """
    Earliest arrival: 2027-05-04 10:00
    Latest departure with that arrival: 2027-05-04 06:00

    2027-05-03 15:00  leave Top Quay
    2027-05-03 16:00  rest overnight at Village Wharf until 2027-05-04 06:00
    2027-05-04 08:00  wait at Lock Landing until 2027-05-04 09:00
    2027-05-04 09:00  pass Low Lock (20 min)
    2027-05-04 10:00  arrive at Bottom Quay

    220 sailing + 20 locking + 900 waiting = 1140 min

    """
  with_canal(() => {
    expect on_route(to_low_lock("", "", "09:00-17:00"), "plan", "--ready 2027-05-03T15:00")
      == CommandResult { stdout: expected }
  })
}

test "the barge holds back for days so as not to overstay" with scenarios {
  expected = """
    Earliest arrival: 2027-05-10 10:00
    Latest departure with that arrival: 2027-05-10 06:00

    2027-05-09 06:30  leave Top Quay
    2027-05-09 07:30  rest overnight at Village Wharf until 2027-05-10 06:30
    2027-05-10 08:30  wait at Lock Landing until 2027-05-10 09:00
    2027-05-10 09:00  pass Low Lock (20 min)
    2027-05-10 10:00  arrive at Bottom Quay

    220 sailing + 20 locking + 1410 waiting = 1650 min

    """
  source = to_low_lock(`, "max_stay": 1380`, `, "max_stay": 30`, "mon-fri 09:00-17:00")
  with_canal(() => {
    expect on_route(source, "plan", "--ready 2027-05-07T15:00")
      == CommandResult { stdout: expected }
  })
}

test "the barge sails straight past moorings that are closed" with scenarios {
  expected = """
    Earliest arrival: 2027-05-04 10:30
    Latest departure with that arrival: 2027-05-04 06:30

    2027-05-04 06:30  leave Top Quay
    2027-05-04 09:30  pass Low Lock (20 min)
    2027-05-04 10:30  arrive at Bottom Quay

    220 sailing + 20 locking + 0 waiting = 240 min

    """
  source = to_low_lock(
    `, "closures": [{"from": "2027-05-03T20:00", "until": "2027-05-04T07:30"}]`,
    `, "closures": [{"from": "2027-05-04T09:00"}]`,
    "09:30-17:00",
  )
  with_canal(() => {
    expect on_route(source, "plan", "--ready 2027-05-03T15:00")
      == CommandResult { stdout: expected }
  })
}

const two_landings = `
  {"from": {"name": "Top Quay", "max_length": 60},
   "via": [{"type": "reach", "minutes": 100},
           {"type": "mooring", "name": "Village Wharf", "max_length": 40},
           {"type": "reach", "minutes": 150},
           {"type": "mooring", "name": "Upper Landing", "max_length": 40, "overnight": false},
           {"type": "lock", "name": "High Lock", "minutes": 20, "hours": ["07:00-12:00", "13:00-19:00"]},
           {"type": "reach", "minutes": 60},
           {"type": "mooring", "name": "Lock Landing", "max_length": 40, "overnight": false,
            "max_stay": 45},
           {"type": "lock", "name": "Low Lock", "minutes": 20, "hours": ["14:00-17:00"]},
           {"type": "reach", "minutes": 40}],
   "to": {"name": "Bottom Quay", "max_length": 60}}
  `

test "the latest departure holds back at one landing for the sake of the next" with scenarios {
  expected = """
    Earliest arrival: 2027-05-04 15:20
    Latest departure with that arrival: 2027-05-03 20:20

    2027-05-03 20:20  leave Top Quay
    2027-05-03 22:00  rest overnight at Village Wharf until 2027-05-04 06:00
    2027-05-04 08:30  wait at Upper Landing until 2027-05-04 13:00
    2027-05-04 13:00  pass High Lock (20 min)
    2027-05-04 14:20  pass Low Lock (20 min)
    2027-05-04 15:20  arrive at Bottom Quay

    350 sailing + 40 locking + 750 waiting = 1140 min

    """
  with_canal(() => {
    write_file("canal.json", two_landings)
    expect run_command("plan {usual.replace("480", "389")} --leave-late")
      == CommandResult { stdout: expected }
  })
}

test "a window leaves room in the limit for the rest of its stretch" with scenarios {
  expected = """
    Top Quay to Village Wharf (60 min)
      2027-05-03 07:00 to 2027-05-03 21:00
      2027-05-04 06:00 to 2027-05-04 21:00
      2027-05-05 06:00 to 2027-05-05 06:59
    Village Wharf to Lock Landing (120 min)
      2027-05-04 06:30 to 2027-05-04 14:40
      2027-05-05 06:30 to 2027-05-05 06:59
    Lock Landing to Bottom Quay (60 min)
      2027-05-03 09:00 to 2027-05-03 16:40
      2027-05-04 09:00 to 2027-05-04 16:40

    """
  source = to_low_lock("", `, "max_stay": 30`, "09:00-17:00")
  with_canal(() => {
    expect on_route(source, "windows", "--ready 2027-05-03T07:00 --worked 301 --days 2")
      == CommandResult { stdout: expected }
  })
}

// The barge would have to wait 120 minutes at the landing.
const two_bridges = `
  {"from": {"name": "Top Quay", "max_length": 60},
   "via": [{"type": "reach", "minutes": 30},
           {"type": "mooring", "name": "Village Wharf", "max_length": 40},
           {"type": "bridge", "name": "Road Bridge", "minutes": 5, "hours": ["10:00-10:15"]},
           {"type": "reach", "minutes": 45},
           {"type": "mooring", "name": "Bridge Landing", "max_length": 40, "max_stay": 114},
           {"type": "bridge", "name": "Rail Bridge", "minutes": 5, "hours": ["13:00-13:15"]},
           {"type": "reach", "minutes": 30}],
   "to": {"name": "Bottom Quay", "max_length": 60}}
  `

test "a stretch that its limits bar is named, with each limited mooring that fits" with scenarios {
  barred = "can't be sailed within the mooring limits at"
  both_limited = two_bridges.replace(`"max_length": 40}`, `"max_length": 40, "overnight": false}`)
  with_canal(() => {
    expect on_route(two_bridges.replace("114", "120"), "plan", "--ready 2027-05-03T07:00").exit_code
      == 0
    expect on_route(two_bridges, "plan", "--ready 2027-05-03T07:00")
      == refusal(1, "Village Wharf to Bottom Quay {barred} Bridge Landing")
    expect on_route(both_limited, "plan", "--ready 2027-05-03T07:00")
      == refusal(1, "Top Quay to Bottom Quay {barred} Village Wharf, Bridge Landing")
    expect on_route(
      both_limited.replace("40, \"over", "38, \"over"),
      "plan",
      "--ready 2027-05-03T07:00",
    ) == refusal(1, "Top Quay to Bottom Quay {barred} Bridge Landing")
  })
}

test "the limits aren't blamed if lifting them wouldn't help" with scenarios {
  source = two_bridges.replace(`13:15"]`, `13:15"], "closures": [{"from": "2027-05-03T13:04"}]`)
  run = "Bridge Landing to Bottom Quay takes 35 min with no mooring between that fits"
  with_canal(() => {
    expect on_route(source, "plan", "--ready 2027-05-03T07:00") == refusal(
      1,
      "{run}, and is closed until further notice at Rail Bridge from 2027-05-03 13:04",
    )
  })
}

test "a limit on the route's end is bad input" with scenarios {
  source = to_low_lock("", "", "09:00-17:00").replace(`60}}`, `60, "max_stay": 1440}}`)
  with_canal(() => {
    expect on_route(source, "plan", "--ready 2027-05-03T15:00")
      == refusal(2, `the route is invalid: "to": can't have overnight, max_stay or closures`)
  })
}

// The lock after the places that are given is closed until further notice.
fn to_closed_lock(places: Str) -> Text {
  `
    {"from": {"name": "A", "max_length": 40},
     "via": [{"type": "reach", "minutes": 60}, PLACES,
             {"type": "lock", "name": "Lock", "minutes": 20, "hours": ["09:00-17:00"],
              "closures": [{"from": "2027-05-01T00:00"}]}],
     "to": {"name": "Z", "max_length": 40}}
    `.replace("PLACES", places)
}

fn closed_quay(name: Str, from: Str, until: Str) -> Text {
  `
    {"type": "mooring", "name": "NAME", "max_length": 40,
     "closures": [{"from": "FROM", "until": "UNTIL"}]}
    `
    .replace("NAME", name)
    .replace("FROM", from)
    .replace("UNTIL", until)
}

test "a closure that's long over takes no window away" with scenarios {
  expected = """
    A to W (60 min)
      2027-05-03 07:00 to 2027-05-03 21:00
      2027-05-04 06:00 to 2027-05-04 06:59
    W to Z (20 min)
      no safe departure

    """
  source = to_closed_lock(closed_quay("W", "2020-01-01T00:00", "2020-01-02T00:00"))
  with_canal(() => {
    expect on_route(source, "windows", "--ready 2027-05-03T07:00")
      == CommandResult { stdout: expected }
  })
}

test "a closure is over if it ends as the barge is ready, and not a minute later" with scenarios {
  expected = """
    A to V (60 min)
      2027-05-03 07:00 to 2027-05-03 21:00
      2027-05-04 06:00 to 2027-05-04 06:59
    V to W (30 min)
      no safe departure
    W to Z (20 min)
      no safe departure

    """
  places = closed_quay("V", "2027-05-01T00:00", "2027-05-03T07:00")
    + `, {"type": "reach", "minutes": 30}, `
    + closed_quay("W", "2027-05-01T00:00", "2027-05-03T07:01")
  with_canal(() => {
    expect on_route(to_closed_lock(places), "windows", "--ready 2027-05-03T07:00")
      == CommandResult { stdout: expected }
  })
}

test "a refusal's stretch ends at a mooring whose closure is over" with scenarios {
  source = `
    {"from": {"name": "Top Quay", "max_length": 40},
     "via": [{"type": "lock", "name": "Top Lock", "minutes": 20, "hours": ["09:00-09:30"]},
             {"type": "mooring", "name": "Landing", "max_length": 40, "max_stay": 30},
             {"type": "lock", "name": "Low Lock", "minutes": 20, "hours": ["15:00-16:00"]},
             {"type": "mooring", "name": "Village Wharf", "max_length": 40,
              "closures": [{"from": "2026-11-01T00:00", "until": "2027-03-01T00:00"}]},
             {"type": "reach", "minutes": 30}],
     "to": {"name": "Bottom Quay", "max_length": 40}}
    `
  with_canal(() => {
    expect on_route(source, "plan", "--ready 2027-05-03T07:00") == refusal(
      1,
      "Top Quay to Village Wharf can't be sailed within the mooring limits at Landing",
    )
  })
}

test "a refusal doesn't name the mooring where the barge is for a closure that's over"
    with scenarios {
  closures = `"closures": [{"from": "2027-05-01T00:00", "until": "2027-05-03T07:00"}]`
  source = two_bridges.replace(`"max_length": 40}`, `"max_length": 40, ` + closures + `}`)
  barred = "Village Wharf to Bottom Quay can't be sailed within the mooring limits at"
  with_canal(() => {
    expect on_route(source, "plan", "--ready 2027-05-03T07:00 --from 'Village Wharf'")
      == refusal(1, "{barred} Bridge Landing")
    expect on_route(source, "plan", "--ready 2027-05-03T06:59 --from 'Village Wharf'")
      == refusal(1, "{barred} Village Wharf, Bridge Landing")
  })
}

test "a closure that's over still has to be valid, and can't be at an end" with scenarios {
  backwards = to_closed_lock(closed_quay("W", "2020-01-02T00:00", "2020-01-01T00:00"))
  closures = `"closures": [{"from": "2020-01-01T00:00", "until": "2020-01-02T00:00"}]`
  (name, end) = each((`"Town Quay"`, "from"), (`"Old Harbour"`, "to"))
  command = each("plan", "windows")
  with_canal(() => {
    expect on_route(backwards, command, "--ready 2027-05-03T07:00")
      == refusal(2, `the route is invalid: "via[1].closures[0]": must end after it starts`)
    expect on_route(canal.replace(name, "{name}, {closures}"), command, "--ready 2027-05-03T07:00")
      == refusal(2, "the route is invalid: \"{end}\": can't have overnight, max_stay or closures")
  })
}

test "a plan can start part of the way along" with scenarios {
  expected = """
    Earliest arrival: 2027-05-04 11:15
    Latest departure with that arrival: 2027-05-03 13:25

    2027-05-03 13:15  leave Mill Wharf
    2027-05-03 13:25  pass Mill Lock (25 min)
    2027-05-03 16:30  pass Station Bridge (5 min)
    2027-05-03 18:25  rest overnight at Grain Basin until 2027-05-04 08:00
    2027-05-04 10:30  pass Harbour Lock (30 min)
    2027-05-04 11:15  arrive at Old Harbour

    450 sailing + 55 locking + 815 waiting = 1320 min

    """
  with_canal(() => {
    expect run_command("plan {usual.replace("07:00", "10:30")} --worked 50 --from 'Mill Wharf'")
      == CommandResult { stdout: expected }
  })
}

test "the other options work from part of the way along" with scenarios {
  expected = """
    Earliest arrival: 2027-05-04 11:15
    Latest departure with that arrival: 2027-05-04 08:00

    2027-05-04 08:00  leave Grain Basin
    2027-05-04 10:30  pass Harbour Lock (30 min)
    2027-05-04 11:15  arrive at Old Harbour

    165 sailing + 30 locking + 0 waiting = 195 min

    """
  options = "--ready 2027-05-03T14:55 --worked 360 --leave-late --from 'Grain Basin'"
  with_canal(() => {
    expect on_route(canal, "plan", options) == CommandResult { stdout: expected }
  })
}

test "windows are only listed for the legs ahead" with scenarios {
  expected = """
    Mill Wharf to Grain Basin (310 min)
      2027-05-03 09:50 to 2027-05-03 09:55
      2027-05-03 13:15 to 2027-05-03 13:25
      2027-05-04 09:45 to 2027-05-04 09:49
    Grain Basin to Old Harbour (195 min)
      2027-05-03 09:50 to 2027-05-03 16:00
      2027-05-04 08:00 to 2027-05-04 09:49

    """
  with_canal(() => {
    expect run_command("windows {usual.replace("07:00", "09:50")} --from 'Mill Wharf'")
      == CommandResult { stdout: expected }
  })
}

// Top Quay is too short, and the lock that shares the mooring's name is closed for good.
const past_village = `
  {"from": {"name": "Top Quay", "max_length": 20},
   "via": [{"type": "reach", "minutes": 30},
           {"type": "lock", "name": "Village", "minutes": 20, "hours": ["09:00-17:00"],
            "closures": [{"from": "2027-05-01T00:00"}]},
           {"type": "reach", "minutes": 30},
           {"type": "mooring", "name": "Village", "max_length": 40},
           {"type": "reach", "minutes": 120},
           {"type": "mooring", "name": "Lock Landing", "max_length": 40, "overnight": false},
           {"type": "lock", "name": "Low Lock", "minutes": 20, "hours": ["09:00-17:00"]},
           {"type": "reach", "minutes": 40}],
   "to": {"name": "Bottom Quay", "max_length": 60}}
  `

test "the places behind the barge play no part, but have to be valid" with scenarios {
  expected = """
    Earliest arrival: 2027-05-04 10:00
    Latest departure with that arrival: 2027-05-04 07:00

    2027-05-04 06:00  leave Village
    2027-05-04 08:00  wait at Lock Landing until 2027-05-04 09:00
    2027-05-04 09:00  pass Low Lock (20 min)
    2027-05-04 10:00  arrive at Bottom Quay

    160 sailing + 20 locking + 60 waiting = 240 min

    """
  options = "--ready 2027-05-03T15:00 --from Village"
  with_canal(() => {
    expect on_route(past_village, "plan", options) == CommandResult { stdout: expected }
    expect on_route(past_village.replace(": 30}", ": 0}"), each("plan", "windows"), options)
      == refusal(2, `the route is invalid: "via[0].minutes": must be 1 to 5259492000`)
  })
}

test "a plan from a landing doesn't spend the night there, and nor does a window" with scenarios {
  options = "--ready 2027-05-03T16:41 --from 'Lock Landing'"
  barred = "Lock Landing to Bottom Quay can't be sailed within the mooring limits at Lock Landing"
  listed = "Lock Landing to Bottom Quay (60 min)\n  no safe departure\n"
  with_canal(() => {
    expect on_route(past_village, "plan", options.replace("16:41", "16:40")).exit_code == 0
    expect on_route(past_village, "plan", options) == refusal(1, barred)
    expect on_route(past_village, "windows", options) == CommandResult { stdout: listed }
  })
}

// W has the limits that are given, and the places in `beyond` come after the lock.
fn past_w(limits: Str, beyond: Str = "") -> Text {
  `
    {"from": {"name": "A", "max_length": 40},
     "via": [{"type": "reach", "minutes": 50},
             {"type": "mooring", "name": "W", "max_length": 40, LIMITS},
             {"type": "reach", "minutes": 10},
             {"type": "lock", "name": "Lock", "minutes": 20, "hours": ["09:00-17:00"]} BEYOND],
     "to": {"name": "Z", "max_length": 40}}
    `
    .replace("LIMITS", limits)
    .replace("BEYOND", beyond)
}

test "no window needs a barred night where the barge is" with scenarios {
  with_canal(() => {
    expect on_route(past_w(`"overnight": false`), "windows", "--ready 2027-05-03T17:00 --from W")
      == CommandResult { stdout: "W to Z (30 min)\n  no safe departure\n" }
  })
}

test "a barge that's spending a barred night has to be ready as the crew's day starts"
    with scenarios {
  source = past_w(`"overnight": false`)
  (night, morning) = ("--ready 2027-05-03T05:45 --from W", "--ready 2027-05-03T06:00 --from W")
  with_canal(() => {
    expect on_route(source, "plan", night)
      == refusal(1, "W to Z can't be sailed within the mooring limits at W")
    expect on_route(source, "windows", night).stdout == "W to Z (30 min)\n  no safe departure\n"
    expect on_route(source, "plan", morning).stdout.contains("2027-05-03 08:50  leave W\n")
    expect on_route(source, "windows", morning).stdout
      == "W to Z (30 min)\n  2027-05-03 08:50 to 2027-05-03 16:30\n"
  })
}

test "a crew that stopped late only gets its rest from a later ready time" with scenarios {
  (ready, departure) = each(("02:00 --worked 480", "06:00"), ("08:00", "08:00"))
  with_canal(() => {
    planned = on_route(canal, "plan", "--from 'Grain Basin' --ready 2027-05-05T{ready}")
    expect planned.stdout.contains("2027-05-05 {departure}  leave Grain Basin\n")
  })
}

test "the longest stay cuts short the first leg's windows, and no later leg's" with scenarios {
  expected = """
    W to Landing (30 min)
      2027-05-03 08:50 to 2027-05-03 09:30
    Landing to Z (40 min)
      2027-05-03 07:30 to 2027-05-03 21:20
      2027-05-04 06:00 to 2027-05-04 21:20
      2027-05-05 06:00 to 2027-05-05 07:29

    """
  beyond = `
    , {"type": "mooring", "name": "Landing", "max_length": 40, "overnight": false, "max_stay": 30},
    {"type": "reach", "minutes": 40}
    `
  source = past_w(`"max_stay": 120`, beyond)
  with_canal(() => {
    expect on_route(source, "windows", "--ready 2027-05-03T07:30 --from W --days 2")
      == CommandResult { stdout: expected }
  })
}

test "the only window from a closed mooring is to leave at once" with scenarios {
  source = past_w(`"closures": [{"from": "2027-05-03T09:00", "until": "2027-05-03T12:00"}]`)
  with_canal(() => {
    expect on_route(source, "windows", "--ready 2027-05-03T10:00 --from W")
      == CommandResult { stdout: "W to Z (30 min)\n  2027-05-03 10:00 to 2027-05-03 10:00\n" }
  })
}

test "the barge has to fit at the mooring that's named" with scenarios {
  with_canal(() => {
    expect run_command("{each("plan", "windows")} {usual} --from \"Anglers' Jetty\"")
      == refusal(1, "the barge doesn't fit at Anglers' Jetty, which takes 15.00 m")
  })
}

const two_visitor_moorings = `
  {"from": {"name": "Top Quay", "max_length": 60},
   "via": [{"type": "reach", "minutes": 30},
           {"type": "mooring", "name": "Visitor Mooring", "max_length": 40},
           {"type": "reach", "minutes": 45},
           {"type": "mooring", "name": "Village Wharf", "max_length": 40},
           {"type": "reach", "minutes": 60},
           {"type": "mooring", "name": "Visitor Mooring", "max_length": 40},
           {"type": "reach", "minutes": 25}],
   "to": {"name": "Bottom Quay", "max_length": 60}}
  `

test "the first mooring may be named, and others may share a name" with scenarios {
  expected = """
    Earliest arrival: 2027-05-03 09:40
    Latest departure with that arrival: 2027-05-03 07:00

    2027-05-03 07:00  leave Top Quay
    2027-05-03 09:40  arrive at Bottom Quay

    160 sailing + 0 locking + 0 waiting = 160 min

    """
  command = "{each("plan", "windows")} {usual.replace("38.5", each("38.5", "61"))}"
  with_canal(() => {
    expect on_route(two_visitor_moorings, "plan", "--ready 2027-05-03T07:00 --from 'Top Quay'")
      == CommandResult { stdout: expected }
    expect run_command("{command} --from 'Town Quay'") == run_command(command)
  })
}

test "a name that's shared, unknown or the last mooring's is bad input" with scenarios {
  command = each("plan", "windows")
  from = "--ready 2027-05-03T07:00 --from"
  with_canal(() => {
    expect on_route(two_visitor_moorings, command, "{from} 'Visitor Mooring'")
      == refusal(2, `--from: more than one mooring is named "Visitor Mooring"`)
    expect on_route(canal, command, "{from} 'Old Harbour'")
      == refusal(2, `--from: "Old Harbour" is the route's last mooring`)
    for name in ["Mill Lock", "mill wharf", ""] {
      expect on_route(canal, command, "{from} '{name}'")
        == refusal(2, "--from: no mooring is named \"{name}\"")
    }

    expect on_route(canal, command, "{from} 'Mill\u{1b}Wharf'")
      == refusal(2, "--from: no mooring is named \"Mill\u{fffd}Wharf\"")
  })
}

test "control characters are replaced in the names of a stretch" with scenarios {
  source = two_bridges.replace(`"name": "`, `"name": "\n`)
  with_canal(() => {
    expect on_route(source, "plan", "--ready 2027-05-03T07:00").stderr.count("\u{fffd}") == 3
  })
}

test "a name can't add a line to the timetable" with scenarios {
  with_canal(() => {
    write_file("canal.json", canal.replace("Mill ", `Mill\n`))
    expect run_command("plan {usual}").stdout.lines().size == 12
  })
}

fn with_names_after(prefix: Str) -> Text {
  closing(canal, "2027-06-01T00:00").replace(`"name": "`, `"name": "` + prefix)
}

test "control characters are replaced in every name that's printed" with scenarios {
  command = each(
    "plan {usual}",
    "windows {usual}",
    "plan {usual.replace("38.5", "61")}",
    "plan {usual.replace("480", "309")}",
    "plan {usual.replace("05-03", "06-03")}",
  )
  with_canal(() => {
    write_file("canal.json", with_names_after(`\ufffd`.repeat(4)))
    replaced = run_command(command)
    expect (replaced.stdout + replaced.stderr).contains("\u{fffd}".repeat(4))

    write_file("canal.json", with_names_after(`\n\r\u001b\u202e`))
    expect run_command(command) == replaced
  })
}

fn in_world(world: World, scene: fn()) {
  scenarios.run(main, autostart: false, files: [("route.json", route_json(world))], scene)
}

test "plan prints the model's timetable" (seed: u64, leave_late: Bool) with scenarios {
  world = each_world(seed)
  command = "plan route.json {options_for(world)}" + if leave_late { " --leave-late" } else { "" }

  // The schedule's tests compare the library's refusals and latest departures with the model's.
  planned = voyage.plan(route_of(world), 40, crew_of(world), world.ready) catch _ {
    in_world(world, () => {
      refused = run_command(command)
      expect refused.exit_code == 1 and refused.stdout == ""
    })

    return
  }

  expected = "Earliest arrival: {time(planned.soonest.arrival)}\n"
    + "Latest departure with that arrival: {time(planned.latest.departure)}\n\n"
    + printed_timetable(world, if leave_late { planned.latest.departure } else { world.ready })
  in_world(world, () => {
    expect run_command(command) == CommandResult { stdout: expected }
  })
}

test "a refusal names the first stretch or leg that can't be sailed, and a true reason" (
  seed: u64,
  is_day_short: Bool,
) with scenarios {
  world = each_world(seed, is_day_short)
  truths = world.true_refusals().map(truth => refusal(1, printed_refusal(world, truth)))
  in_world(world, () => {
    answered = run_command("plan route.json {options_for(world)}")
    if truths.is_empty() { expect answered.exit_code == 0 } else { expect truths.has(answered) }
  })
}

test "windows prints the model's windows" (seed: u64, is_two_days: Bool) with scenarios {
  world = each_world(seed)
  days = if is_two_days { 2 } else { 1 }
  in_world(world, () => {
    expect run_command("windows route.json {options_for(world)} --days {days}")
      == CommandResult { stdout: printed_windows(world, days) }
  })
}

test "a closure that's over when the barge is ready changes no answer" (seed: u64) with scenarios {
  world = each_world(seed)
  in_world(world, () => {
    write_file("marked.json", route_json(with_old_closures(world, seed)))
    for command in ["plan", "plan --leave-late", "windows"] {
      expect run_command("{command} marked.json {options_for(world)}")
        == run_command("{command} route.json {options_for(world)}")
    }
  })
}
