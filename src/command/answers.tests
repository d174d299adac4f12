// What `plan` and `windows` print for the sample canal.
import server/scenarios
import ../main { printed, run }
import ./routes { canal }

with scenarios

test "a plan gives the arrival, the latest departure, the stops and the totals" {
  expected = """
    Earliest arrival: 2027-05-04 11:15
    Latest departure with that arrival: 2027-05-03 12:35

    2027-05-03 07:00  leave Town Quay
    2027-05-03 07:50  wait at Mill Wharf until 2027-05-03 09:45
    2027-05-03 09:55  pass Mill Lock (25 min)
    2027-05-03 13:00  pass Station Bridge (5 min)
    2027-05-03 14:55  rest overnight at Grain Basin until 2027-05-04 08:00
    2027-05-04 10:30  pass Harbour Lock (30 min)
    2027-05-04 11:15  arrive at Old Harbour

    500 sailing + 55 locking + 1140 waiting = 1695 min

    """
  expect run("plan", canal) == printed(expected)
}

test "the timetable can be that of the latest departure" {
  expected = """
    Earliest arrival: 2027-05-04 11:15
    Latest departure with that arrival: 2027-05-03 12:35

    2027-05-03 12:35  leave Town Quay
    2027-05-03 13:35  pass Mill Lock (25 min)
    2027-05-03 16:40  pass Station Bridge (5 min)
    2027-05-03 18:35  rest overnight at Grain Basin until 2027-05-04 08:00
    2027-05-04 10:30  pass Harbour Lock (30 min)
    2027-05-04 11:15  arrive at Old Harbour

    500 sailing + 55 locking + 805 waiting = 1360 min

    """
  expect run("plan", canal, "--leave-late") == printed(expected)
}

test "windows are listed for each mooring that fits" {
  expected = """
    Town Quay to Mill Wharf (50 min)
      2027-05-03 07:00 to 2027-05-03 21:10
      2027-05-04 06:00 to 2027-05-04 06:59
    Mill Wharf to Grain Basin (310 min)
      2027-05-03 09:45 to 2027-05-03 09:55
      2027-05-03 13:15 to 2027-05-03 13:25
    Grain Basin to Old Harbour (195 min)
      2027-05-03 07:00 to 2027-05-03 16:00

    """
  expect run("windows", canal) == printed(expected)
}

test "a leg has no windows on the day that its lock is shut" {
  on_sunday = "--ready 2027-05-09T07:00"
  expect run("windows", canal, on_sunday).stdout.contains("(310 min)\n  no safe departure\n")
  expect run("windows", canal, "{on_sunday} --days 2").stdout
    .contains("(310 min)\n  2027-05-10 09:45 to")
}
