// Starting part of the way along with --from, and the limits of the mooring where the barge is.
import server/scenarios
import ../main { printed, refusal, run }
import ./routes { canal, closure, lock, mooring, quay, reach, route }

with scenarios

test "a plan can start part of the way along" {
  expected = """
    Earliest arrival: 2027-05-04 11:15
    Latest departure with that arrival: 2027-05-03 13:25

    2027-05-03 13:15  leave Mill Wharf
    2027-05-03 13:25  pass Mill Lock (25 min)
    2027-05-03 16:30  pass Station Bridge (5 min)
    2027-05-03 18:25  rest overnight at Grain Basin until 2027-05-04 08:00
    2027-05-04 10:30  pass Harbour Lock (30 min)
    2027-05-04 11:15  arrive at Old Harbour

    450 sailing + 55 locking + 815 waiting = 1320 min

    """
  expect run("plan", canal, "--ready 2027-05-03T10:30 --worked 50 --from 'Mill Wharf'")
    == printed(expected)
}

test "the other options work from part of the way along" {
  expected = """
    Earliest arrival: 2027-05-04 11:15
    Latest departure with that arrival: 2027-05-04 08:00

    2027-05-04 08:00  leave Grain Basin
    2027-05-04 10:30  pass Harbour Lock (30 min)
    2027-05-04 11:15  arrive at Old Harbour

    165 sailing + 30 locking + 0 waiting = 195 min

    """
  options = "--ready 2027-05-03T14:55 --worked 360 --leave-late --from 'Grain Basin'"
  expect run("plan", canal, options) == printed(expected)
}

test "windows are only listed for the legs ahead" {
  expected = """
    Mill Wharf to Grain Basin (310 min)
      2027-05-03 09:50 to 2027-05-03 09:55
      2027-05-03 13:15 to 2027-05-03 13:25
      2027-05-04 09:45 to 2027-05-04 09:49
    Grain Basin to Old Harbour (195 min)
      2027-05-03 09:50 to 2027-05-03 16:00
      2027-05-04 08:00 to 2027-05-04 09:49

    """
  expect run("windows", canal, "--ready 2027-05-03T09:50 --from 'Mill Wharf'") == printed(expected)
}

test "a crew that stopped late only gets its rest from a later ready time" {
  (ready, departure) = each(("02:00 --worked 480", "06:00"), ("08:00", "08:00"))
  planned = run("plan", canal, "--from 'Grain Basin' --ready 2027-05-05T{ready}")
  expect planned.stdout.contains("2027-05-05 {departure}  leave Grain Basin\n")
}

test "the barge has to fit at the mooring that's named" {
  expect run(each("plan", "windows"), canal, "--from \"Anglers' Jetty\"")
    == refusal(1, "the barge doesn't fit at Anglers' Jetty, which takes 15.00 m")
}

fn two_visitor_moorings() -> Text {
  route([
    reach(30),
    mooring("Visitor Mooring"),
    reach(45),
    mooring("Village Wharf"),
    reach(60),
    mooring("Visitor Mooring"),
    reach(25),
  ])
}

test "the first mooring may be named, and others may share a name" {
  expected = """
    Earliest arrival: 2027-05-03 09:40
    Latest departure with that arrival: 2027-05-03 07:00

    2027-05-03 07:00  leave Top Quay
    2027-05-03 09:40  arrive at Bottom Quay

    160 sailing + 0 locking + 0 waiting = 160 min

    """
  expect run("plan", two_visitor_moorings(), "--from 'Top Quay'") == printed(expected)

  command = each("plan", "windows")
  length = "--length {each("38.5", "61")}"
  expect run(command, canal, "{length} --from 'Town Quay'") == run(command, canal, length)
}

test "a name that's shared, unknown or the last mooring's is bad input" {
  command = each("plan", "windows")
  expect run(command, two_visitor_moorings(), "--from 'Visitor Mooring'")
    == refusal(2, `--from: more than one mooring is named "Visitor Mooring"`)
  expect run(command, canal, "--from 'Old Harbour'")
    == refusal(2, `--from: "Old Harbour" is the route's last mooring`)
  for name in ["Mill Lock", "mill wharf", ""] {
    expect run(command, canal, "--from '{name}'")
      == refusal(2, "--from: no mooring is named \"{name}\"")
  }

  expect run(command, canal, "--from 'Mill\u{1b}Wharf'")
    == refusal(2, "--from: no mooring is named \"Mill\u{fffd}Wharf\"")
}

// Top Quay is too short, and the lock that shares the mooring's name is closed for good.
fn past_village() -> Text {
  route(
    [
      reach(30),
      lock("Village", 20, ["09:00-17:00"], [closure("2027-05-01T00:00")]),
      reach(30),
      mooring("Village"),
      reach(120),
      mooring("Lock Landing", overnight: false),
      lock("Low Lock", 20, ["09:00-17:00"]),
      reach(40),
    ],
    from: quay("Top Quay", 20),
  )
}

test "the places behind the barge play no part, but have to be valid" {
  expected = """
    Earliest arrival: 2027-05-04 10:00
    Latest departure with that arrival: 2027-05-04 07:00

    2027-05-04 06:00  leave Village
    2027-05-04 08:00  wait at Lock Landing until 2027-05-04 09:00
    2027-05-04 09:00  pass Low Lock (20 min)
    2027-05-04 10:00  arrive at Bottom Quay

    160 sailing + 20 locking + 60 waiting = 240 min

    """
  options = "--ready 2027-05-03T15:00 --from Village"
  expect run("plan", past_village(), options) == printed(expected)
  expect run(each("plan", "windows"), past_village().replace(reach(30), reach(0)), options)
    == refusal(2, `the route is invalid: "via[0].minutes": must be 1 to 5259492000`)
}

test "a plan from a landing doesn't spend the night there, and nor does a window" {
  in_time = "--ready 2027-05-03T16:40 --from 'Lock Landing'"
  too_late = "--ready 2027-05-03T16:41 --from 'Lock Landing'"
  barred = "Lock Landing to Bottom Quay can't be sailed within the mooring limits at Lock Landing"
  expect run("plan", past_village(), in_time).exit_code == 0
  expect run("plan", past_village(), too_late) == refusal(1, barred)
  expect run("windows", past_village(), too_late)
    == printed("Lock Landing to Bottom Quay (60 min)\n  no safe departure\n")
}

// The places in `beyond` come after the lock.
fn to_lock(start: Text, beyond: [Text] = []) -> Text {
  route(
    [reach(50), start, reach(10), lock("Lock", 20, ["09:00-17:00"])] + beyond,
    from: quay("A", 40),
    to: quay("Z", 40),
  )
}

test "no window needs a barred night where the barge is" {
  source = to_lock(mooring("W", overnight: false))
  expect run("windows", source, "--ready 2027-05-03T17:00 --from W")
    == printed("W to Z (30 min)\n  no safe departure\n")
}

test "a barge that's spending a barred night has to be ready as the crew's day starts" {
  source = to_lock(mooring("W", overnight: false))
  (night, morning) = ("--ready 2027-05-03T05:45 --from W", "--ready 2027-05-03T06:00 --from W")
  expect run("plan", source, night)
    == refusal(1, "W to Z can't be sailed within the mooring limits at W")
  expect run("windows", source, night).stdout == "W to Z (30 min)\n  no safe departure\n"
  expect run("plan", source, morning).stdout.contains("2027-05-03 08:50  leave W\n")
  expect run("windows", source, morning).stdout
    == "W to Z (30 min)\n  2027-05-03 08:50 to 2027-05-03 16:30\n"
}

test "the longest stay cuts short the first leg's windows, and no later leg's" {
  expected = """
    W to Landing (30 min)
      2027-05-03 08:50 to 2027-05-03 09:30
    Landing to Z (40 min)
      2027-05-03 07:30 to 2027-05-03 21:20
      2027-05-04 06:00 to 2027-05-04 21:20
      2027-05-05 06:00 to 2027-05-05 07:29

    """
  source = to_lock(mooring("W", max_stay: 120), beyond: [
    mooring("Landing", overnight: false, max_stay: 30),
    reach(40),
  ])
  expect run("windows", source, "--ready 2027-05-03T07:30 --from W --days 2") == printed(expected)
}

test "the only window from a closed mooring is to leave at once" {
  source = to_lock(mooring("W", closures: [closure("2027-05-03T09:00", "2027-05-03T12:00")]))
  expect run("windows", source, "--ready 2027-05-03T10:00 --from W")
    == printed("W to Z (30 min)\n  2027-05-03 10:00 to 2027-05-03 10:00\n")
}

test "a crew at its limit moves from a landing to the wharf beside it for the night" {
  expected = """
    Earliest arrival: 2027-05-04 10:00
    Latest departure with that arrival: 2027-05-03 22:00

    2027-05-03 15:00  leave Landing
    2027-05-03 15:00  rest overnight at Wharf until 2027-05-04 09:00
    2027-05-04 09:00  pass Low Lock (20 min)
    2027-05-04 10:00  arrive at Bottom Quay

    40 sailing + 20 locking + 1080 waiting = 1140 min

    """
  source = route([
    reach(60),
    mooring("Landing", overnight: false),
    mooring("Wharf"),
    lock("Low Lock", 20, ["09:00-17:00"]),
    reach(40),
  ])
  expect run("plan", source, "--ready 2027-05-03T15:00 --worked 480 --from Landing")
    == printed(expected)
}
