// Places that are closed until further notice.
import server/scenarios
import ../main { printed, refusal, run }
import ./routes { canal, closing_cutting, from_grain_basin }

with scenarios

const last_leg = "Grain Basin to Old Harbour takes 195 min with no mooring between that fits"

test "a barge that gets past as a place closes for good has its plan" {
  expected = """
    Earliest arrival: 2027-05-04 09:15
    Latest departure with that arrival: 2027-05-03 12:35

    2027-05-03 07:00  leave Town Quay
    2027-05-03 07:50  wait at Mill Wharf until 2027-05-03 09:45
    2027-05-03 09:55  pass Mill Lock (25 min)
    2027-05-03 13:00  pass Station Bridge (5 min)
    2027-05-03 14:55  rest overnight at Grain Basin until 2027-05-04 06:00
    2027-05-04 08:30  pass Harbour Lock (30 min)
    2027-05-04 09:15  arrive at Old Harbour

    500 sailing + 55 locking + 1020 waiting = 1575 min

    """
  expect run("plan", closing_cutting(canal, "2027-05-04T08:30")) == printed(expected)
}

test "one that's a minute too late is told which place is closed, and from when" {
  source = closing_cutting(canal, "2027-05-04T08:29")
  expect run("plan", source) == refusal(
    1,
    "{last_leg}, and is closed until further notice at Deep Cutting from 2027-05-04 08:29",
  )

  listed = run("windows", source, "--days 30")
  expect listed.exit_code == 0
  expect listed.stdout.ends_with("(195 min)\n  2027-05-03 07:00 to 2027-05-03 16:00\n")
}

test "each place on the leg that's closed for good is named, even one with no name" {
  source = closing_cutting(canal, "0000-01-01T00:00")
    .replace(`"minutes": 15}`, `"minutes": 15, "closures": [{"from": "9999-12-31T23:59"}]}`)
  places = "at Deep Cutting from 0000-01-01 00:00, and at a reach from 9999-12-31 23:59"
  expect run("plan", source)
    == refusal(1, "{last_leg}, and is closed until further notice {places}")
}

test "a leg that couldn't be sailed even without its closures keeps its reason" {
  options = each("--limit 194", "--day 08:00-11:14", "--day 19:00-06:00")
  refused = run("plan", from_grain_basin(), options)
  expect refused.exit_code == 1
  expect run("plan", closing_cutting(from_grain_basin(), "2027-05-01T00:00"), options) == refused
}

test "the closure is the reason if the minutes worked keep the barge from getting past" {
  source = closing_cutting(from_grain_basin(), "2027-05-04T00:00")
  expect run("plan", source, "--worked 285").exit_code == 0
  expect run("plan", source, "--worked 286") == refusal(
    1,
    "{last_leg}, and is closed until further notice at Deep Cutting from 2027-05-04 00:00",
  )
}
