// The crew's day, its limit and the minutes that it has already worked.
import server/scenarios
import ../main { printed, refusal, run }
import ./routes { canal, from_grain_basin, lock, mooring, quay, reach, route }

with scenarios

test "the skipper can set the crew's day" {
  expect run("plan", canal, "--day 09:00-17:00").stdout
    .starts_with("Earliest arrival: 2027-05-04 12:15\n")
}

test "giving the usual day changes nothing, whatever the limit" {
  command = each("plan", "windows")
  limit = "--limit {each(309, 310, 480, 1440)}"
  expect run(command, canal, "{limit} --day 06:00-22:00") == run(command, canal, limit)
}

test "windows keep to the skipper's day and limit" {
  expected = """
    Town Quay to Mill Wharf (50 min)
      2027-05-03 09:00 to 2027-05-03 16:10
    Mill Wharf to Grain Basin (310 min)
      no safe departure
    Grain Basin to Old Harbour (195 min)
      2027-05-03 09:00 to 2027-05-03 13:45

    """
  expect run("windows", canal, "--limit 309 --day 09:00-17:00") == printed(expected)
}

fn two_long_reaches() -> Text {
  route(
    [reach(480), mooring("Halfway Wharf", 60), reach(480)],
    from: quay("Town Quay"),
    to: quay("Old Harbour"),
  )
}

test "a day of more than 18 hours is bad input" {
  command = each("plan", "windows")
  day = each("00:00-24:00", "06:00-05:59", "06:00-00:01")
  expect run(command, two_long_reaches(), "--ready 2027-05-03T16:00 --day {day}")
    == refusal(2, "--day: must be at most 18 hours, to leave a night's rest (see --help)")
}

test "a day of 18 hours leaves six for the night" {
  expected = """
    Earliest arrival: 2027-05-04 13:00
    Latest departure with that arrival: 2027-05-03 15:00

    2027-05-03 15:00  leave Town Quay
    2027-05-03 23:00  rest overnight at Halfway Wharf until 2027-05-04 05:00
    2027-05-04 13:00  arrive at Old Harbour

    960 sailing + 0 locking + 360 waiting = 1320 min

    """
  expect run("plan", two_long_reaches(), "--ready 2027-05-03T15:00 --day 05:00-23:00")
    == printed(expected)
}

test "planning again on the way counts the minutes already worked" {
  expected = """
    Earliest arrival: 2027-05-04 11:15
    Latest departure with that arrival: 2027-05-04 08:00

    2027-05-04 08:00  leave Grain Basin
    2027-05-04 10:30  pass Harbour Lock (30 min)
    2027-05-04 11:15  arrive at Old Harbour

    165 sailing + 30 locking + 0 waiting = 195 min

    """
  expect run("plan", from_grain_basin(), "--ready 2027-05-03T14:55 --worked 360")
    == printed(expected)
}

test "a latest departure on a later day starts with a fresh crew" {
  expected = """
    Earliest arrival: 2027-05-05 09:15
    Latest departure with that arrival: 2027-05-04 12:35

    2027-05-04 12:35  leave Town Quay
    2027-05-04 13:35  pass Mill Lock (25 min)
    2027-05-04 16:40  pass Station Bridge (5 min)
    2027-05-04 18:35  rest overnight at Grain Basin until 2027-05-05 06:00
    2027-05-05 08:30  pass Harbour Lock (30 min)
    2027-05-05 09:15  arrive at Old Harbour

    500 sailing + 55 locking + 685 waiting = 1240 min

    """
  expect run("plan", canal, "--worked 121 --leave-late") == printed(expected)
}

test "a leg only has windows that day if it fits in what's left of the limit" {
  expected = """
    Town Quay to Mill Wharf (50 min)
      2027-05-03 09:00 to 2027-05-03 21:10
      2027-05-04 06:00 to 2027-05-04 21:10
      2027-05-05 06:00 to 2027-05-05 08:59
    Mill Wharf to Grain Basin (310 min)
      2027-05-04 09:45 to 2027-05-04 09:55
      2027-05-04 13:15 to 2027-05-04 13:25
    Grain Basin to Old Harbour (195 min)
      2027-05-03 09:00 to 2027-05-03 16:00
      2027-05-04 08:00 to 2027-05-04 16:00
      2027-05-05 06:00 to 2027-05-05 08:59

    """
  expect run("windows", canal, "--ready 2027-05-03T09:00 --worked 285 --days 2")
    == printed(expected)
}

test "the minutes worked are a whole number from 0 to 1440" {
  command = each("plan", "windows")
  expect run(command, canal, "--worked 0") == run(command, canal)
  expect run(command, canal, "--worked 1440") == run(command, canal, "--worked 480")
  for wrong in ["-1", "1441", "1.5", "an-hour", "''"] {
    refused = run(command, canal, "--worked {wrong}")
    expect refused.exit_code == 2 and refused.stdout == "" and refused.stderr.contains("--worked")
  }
}

test "a night crew waits for a lock whose hours run past midnight" {
  expected = """
    Earliest arrival: 2027-05-09 21:40
    Latest departure with that arrival: 2027-05-09 00:00

    2027-05-08 20:00  leave Top Quay
    2027-05-08 21:30  wait at Sea Wharf until 2027-05-08 23:45
    2027-05-08 23:45  pass Tide Lock (30 min)
    2027-05-09 02:15  rest overnight at Basin until 2027-05-09 20:00
    2027-05-09 21:40  arrive at Bottom Quay

    310 sailing + 30 locking + 1200 waiting = 1540 min

    """
  source = route([
    reach(90),
    mooring("Sea Wharf"),
    lock("Tide Lock", 30, ["sat 23:45-02:00"]),
    reach(120),
    mooring("Basin"),
    reach(100),
  ])
  expect run("plan", source, "--limit 300 --ready 2027-05-08T19:00 --day 20:00-06:00")
    == printed(expected)
}
