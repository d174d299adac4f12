// A mooring's limits, as they hold a plan back, take windows away or bar a stretch.
import server/scenarios
import ../main { printed, refusal, run }
import ./routes { bridge, closure, lock, mooring, reach, route, two_bridges }

with scenarios

fn to_low_lock(
  wharf: Text = mooring("Village Wharf"),
  landing: Text = mooring("Lock Landing", overnight: false),
  hours: Str = "09:00-17:00",
) -> Text {
  route([reach(60), wharf, reach(120), landing, lock("Low Lock", 20, [hours]), reach(40)])
}

test "the night is spent short of a landing" {
  expected = """
    Earliest arrival: 2027-05-04 10:00
    Latest departure with that arrival: 2027-05-04 06:00

    2027-05-03 15:00  leave Top Quay
    2027-05-03 16:00  rest overnight at Village Wharf until 2027-05-04 06:00
    2027-05-04 08:00  wait at Lock Landing until 2027-05-04 09:00
    2027-05-04 09:00  pass Low Lock (20 min)
    2027-05-04 10:00  arrive at Bottom Quay

    220 sailing + 20 locking + 900 waiting = 1140 min

    """
  expect run("plan", to_low_lock(), "--ready 2027-05-03T15:00") == printed(expected)
}

test "the barge holds back for days so as not to overstay" {
  expected = """
    Earliest arrival: 2027-05-10 10:00
    Latest departure with that arrival: 2027-05-10 06:00

    2027-05-09 06:30  leave Top Quay
    2027-05-09 07:30  rest overnight at Village Wharf until 2027-05-10 06:30
    2027-05-10 08:30  wait at Lock Landing until 2027-05-10 09:00
    2027-05-10 09:00  pass Low Lock (20 min)
    2027-05-10 10:00  arrive at Bottom Quay

    220 sailing + 20 locking + 1410 waiting = 1650 min

    """
  source = to_low_lock(
    wharf: mooring("Village Wharf", max_stay: 1380),
    landing: mooring("Lock Landing", overnight: false, max_stay: 30),
    hours: "mon-fri 09:00-17:00",
  )
  expect run("plan", source, "--ready 2027-05-07T15:00") == printed(expected)
}

test "the barge sails straight past moorings that are closed" {
  expected = """
    Earliest arrival: 2027-05-04 10:30
    Latest departure with that arrival: 2027-05-04 06:30

    2027-05-04 06:30  leave Top Quay
    2027-05-04 09:30  pass Low Lock (20 min)
    2027-05-04 10:30  arrive at Bottom Quay

    220 sailing + 20 locking + 0 waiting = 240 min

    """
  source = to_low_lock(
    wharf: mooring("Village Wharf", closures: [closure("2027-05-03T20:00", "2027-05-04T07:30")]),
    landing: mooring("Lock Landing", overnight: false, closures: [closure("2027-05-04T09:00")]),
    hours: "09:30-17:00",
  )
  expect run("plan", source, "--ready 2027-05-03T15:00") == printed(expected)
}

test "the latest departure holds back at one landing for the sake of the next" {
  expected = """
    Earliest arrival: 2027-05-04 15:20
    Latest departure with that arrival: 2027-05-03 20:20

    2027-05-03 20:20  leave Top Quay
    2027-05-03 22:00  rest overnight at Village Wharf until 2027-05-04 06:00
    2027-05-04 08:30  wait at Upper Landing until 2027-05-04 13:00
    2027-05-04 13:00  pass High Lock (20 min)
    2027-05-04 14:20  pass Low Lock (20 min)
    2027-05-04 15:20  arrive at Bottom Quay

    350 sailing + 40 locking + 750 waiting = 1140 min

    """
  source = route([
    reach(100),
    mooring("Village Wharf"),
    reach(150),
    mooring("Upper Landing", overnight: false),
    lock("High Lock", 20, ["07:00-12:00", "13:00-19:00"]),
    reach(60),
    mooring("Lock Landing", overnight: false, max_stay: 45),
    lock("Low Lock", 20, ["14:00-17:00"]),
    reach(40),
  ])
  expect run("plan", source, "--limit 389 --leave-late") == printed(expected)
}

test "a window leaves room in the limit for the rest of its stretch" {
  expected = """
    Top Quay to Village Wharf (60 min)
      2027-05-03 07:00 to 2027-05-03 21:00
      2027-05-04 06:00 to 2027-05-04 21:00
      2027-05-05 06:00 to 2027-05-05 06:59
    Village Wharf to Lock Landing (120 min)
      2027-05-04 06:30 to 2027-05-04 14:40
      2027-05-05 06:30 to 2027-05-05 06:59
    Lock Landing to Bottom Quay (60 min)
      2027-05-03 09:00 to 2027-05-03 16:40
      2027-05-04 09:00 to 2027-05-04 16:40

    """
  source = to_low_lock(landing: mooring("Lock Landing", overnight: false, max_stay: 30))
  expect run("windows", source, "--worked 301 --days 2") == printed(expected)
}

test "a stretch that its limits bar is named, with each limited mooring that fits" {
  barred = "can't be sailed within the mooring limits at"
  expect run("plan", two_bridges(landing_stay: 120)).exit_code == 0
  expect run("plan", two_bridges())
    == refusal(1, "Village Wharf to Bottom Quay {barred} Bridge Landing")
  expect run("plan", two_bridges(wharf: mooring("Village Wharf", overnight: false)))
    == refusal(1, "Top Quay to Bottom Quay {barred} Village Wharf, Bridge Landing")
  expect run("plan", two_bridges(wharf: mooring("Village Wharf", 38, overnight: false)))
    == refusal(1, "Top Quay to Bottom Quay {barred} Bridge Landing")
}

test "the limits aren't blamed if lifting them wouldn't help" {
  source = two_bridges(rail_closures: [closure("2027-05-03T13:04")])
  leg = "Bridge Landing to Bottom Quay takes 35 min with no mooring between that fits"
  expect run("plan", source)
    == refusal(1, "{leg}, and is closed until further notice at Rail Bridge from 2027-05-03 13:04")
}

test "a limit on the route's end is bad input" {
  source = to_low_lock().replace(`60}}`, `60, "max_stay": 1440}}`)
  expect run("plan", source, "--ready 2027-05-03T15:00")
    == refusal(2, `the route is invalid: "to": can't have overnight, max_stay or closures`)
}

test "a window may lead to a stay of days, and to a lock that opens after the listed day" {
  expected = """
    Top Quay to Wharf (30 min)
      2027-05-03 10:30 to 2027-05-03 13:30
    Wharf to Bottom Quay (20 min)
      no safe departure

    """
  source = route([
    lock("Top Lock", 30, ["08:00-12:00", "12:00-14:00"]),
    mooring("Wharf", max_stay: 2880),
    lock("Low Lock", 20, ["wed 11:00-12:00"]),
  ])
  expect run("windows", source) == printed(expected)
}

// The barge has to lie at the pontoon from 10:05 to 13:00, which is closed for weeks twice over.
fn past_pontoon(closes_again: Str) -> Text {
  closures: List<Text> = [
    closure("2027-05-01T00:00", "2027-06-01T10:05"),
    closure(closes_again, "2027-06-25T00:00"),
  ]
  route([
    reach(10),
    bridge("Road Bridge", 5, ["10:00-10:05"]),
    mooring("Pontoon", closures: closures),
    bridge("Rail Bridge", 5, ["13:00-13:05"]),
    reach(10),
  ])
}

test "a gap between two long closures is used if the wait just fits it" {
  expected = """
    Earliest arrival: 2027-06-01 13:15
    Latest departure with that arrival: 2027-06-01 09:50

    2027-06-01 09:50  leave Top Quay
    2027-06-01 10:00  pass Road Bridge (5 min)
    2027-06-01 10:05  wait at Pontoon until 2027-06-01 13:00
    2027-06-01 13:00  pass Rail Bridge (5 min)
    2027-06-01 13:15  arrive at Bottom Quay

    30 sailing + 0 locking + 175 waiting = 205 min

    """
  expect run("plan", past_pontoon("2027-06-01T13:00")) == printed(expected)
}

test "both closures are waited out if that gap is a minute too short" {
  expected = """
    Earliest arrival: 2027-06-25 13:15
    Latest departure with that arrival: 2027-06-25 09:50

    2027-06-25 09:50  leave Top Quay
    2027-06-25 10:00  pass Road Bridge (5 min)
    2027-06-25 10:05  wait at Pontoon until 2027-06-25 13:00
    2027-06-25 13:00  pass Rail Bridge (5 min)
    2027-06-25 13:15  arrive at Bottom Quay

    30 sailing + 0 locking + 175 waiting = 205 min

    """
  expect run("plan", past_pontoon("2027-06-01T12:59"), "--leave-late") == printed(expected)
}
