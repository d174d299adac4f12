// The reasons that are given when the barge, the crew's day or the input won't do.
import server/scenarios
import ../main { refusal, run }
import ./routes { canal, closure, mooring, reach, route }

with scenarios

const long_leg = "Mill Wharf to Grain Basin takes 310 min with no mooring between that fits"

const no_open_run =
  "no run that starts and ends within one crew's day finds each lock and bridge open"

test "with no safe voyage, it says why and exits with 1" {
  expect run("plan", canal, "--length 61")
    == refusal(1, "the barge doesn't fit at Town Quay, which takes 60.00 m")
  expect run("plan", canal, "--limit 309")
    == refusal(1, "{long_leg}, and the daily limit is 309 min")
  expect run("plan", canal, "--day 06:00-08:00")
    == refusal(1, "{long_leg}, and the crew's day is 120 min")
  expect run("plan", canal, "--day 18:00-06:00") == refusal(1, "{long_leg}, and {no_open_run}")
}

test "neither the limit nor the day is blamed for a leg that just fits it" {
  shut = refusal(1, "{long_leg}, and {no_open_run}")
  expect run("plan", canal, "--day 06:00-11:09")
    == refusal(1, "{long_leg}, and the crew's day is 309 min")
  expect run("plan", canal, "--day 06:00-11:10") == shut
  expect run("plan", canal, "--limit 310 --day 18:00-06:00") == shut
  expect run("plan", canal, "--limit 310 --day 09:45-14:55").exit_code == 0
}

test "a day that ends too soon isn't blamed on the locks and bridges alone" {
  // Leaving Mill Wharf at 09:45 finds them all open, but reaches Grain Basin at 14:55.
  expect run("plan", canal, "--day 06:00-14:55").exit_code == 0
  expect run("plan", canal, "--day 06:00-14:00") == refusal(1, "{long_leg}, and {no_open_run}")
}

test "a barge that doesn't fit at the end is refused by both commands" {
  source = canal.replace(`"max_length": 110`, `"max_length": 38.49`)
  expect run(each("plan", "windows"), source)
    == refusal(1, "the barge doesn't fit at Old Harbour, which takes 38.49 m")
}

test "bad input exits with 2" {
  expect run("plan", canal, "--limit 0") == refusal(2, "--limit must be 1 to 1440 (see --help)")
  expect run("plan", canal, "--day 7")
    == refusal(2, "--day: must be hours like 06:00-22:00 (see --help)")
  expect run("plan", canal, "--ready 9999-12-31T07:00")
    == refusal(2, "the answer runs past the year 9999")
  expect run("plan", canal, file: "missing.json")
    == refusal(2, `"missing.json": no such file or folder`)
  expect run("plan", canal.replace(`"minutes": 50`, `"minutes": -50`))
    == refusal(2, `the route is invalid: "via[0].minutes": must be 1 to 5259492000`)
}

test "a mooring that's a centimetre too short doesn't break up a leg" {
  source = route([reach(300), mooring("Jetty", 37.99), reach(181)])
  leg = "Top Quay to Bottom Quay takes 481 min with no mooring between that fits"
  expect run("plan", source, "--length 38") == refusal(1, "{leg}, and the daily limit is 480 min")
}

test "a misspelled field is bad input" {
  source =
    route([reach(60, closures: [closure("2027-05-03T00:00")])]).replace("closures", "closure")
  refused = run("plan", source)
  expect refused.exit_code == 2 and refused.stdout == "" and refused.stderr.contains("closure")
}

test "a voyage that would have to wait for the year 10000 is bad input" {
  expect run("plan", route([reach(60)]), "--ready 9999-12-31T21:01")
    == refusal(2, "the answer runs past the year 9999")
}
