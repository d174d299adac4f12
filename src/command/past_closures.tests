// Closures that are over when the barge is ready.
import server/scenarios
import ../main { printed, refusal, run }
import ../model/as_command { options_for, route_json }
import ../model/worlds { each_world, with_old_closures }
import ./routes { canal, closure, lock, mooring, quay, reach, route, two_bridges }

with scenarios

// The lock after these places is closed until further notice.
fn to_closed_lock(places: [Text]) -> Text {
  closed_lock = lock("Lock", 20, ["09:00-17:00"], [closure("2027-05-01T00:00")])
  route([reach(60)] + places + [closed_lock], from: quay("A", 40), to: quay("Z", 40))
}

test "a closure that's long over takes no window away" {
  expected = """
    A to W (60 min)
      2027-05-03 07:00 to 2027-05-03 21:00
      2027-05-04 06:00 to 2027-05-04 06:59
    W to Z (20 min)
      no safe departure

    """
  source =
    to_closed_lock([mooring("W", closures: [closure("2020-01-01T00:00", "2020-01-02T00:00")])])
  expect run("windows", source) == printed(expected)
}

test "a closure is over if it ends as the barge is ready, and not a minute later" {
  expected = """
    A to V (60 min)
      2027-05-03 07:00 to 2027-05-03 21:00
      2027-05-04 06:00 to 2027-05-04 06:59
    V to W (30 min)
      no safe departure
    W to Z (20 min)
      no safe departure

    """
  source = to_closed_lock([
    mooring("V", closures: [closure("2027-05-01T00:00", "2027-05-03T07:00")]),
    reach(30),
    mooring("W", closures: [closure("2027-05-01T00:00", "2027-05-03T07:01")]),
  ])
  expect run("windows", source) == printed(expected)
}

test "a refusal's stretch ends at a mooring whose closure is over" {
  source = route(
    [
      lock("Top Lock", 20, ["09:00-09:30"]),
      mooring("Landing", max_stay: 30),
      lock("Low Lock", 20, ["15:00-16:00"]),
      mooring("Village Wharf", closures: [closure("2026-11-01T00:00", "2027-03-01T00:00")]),
      reach(30),
    ],
    from: quay("Top Quay", 40),
    to: quay("Bottom Quay", 40),
  )
  expect run("plan", source)
    == refusal(1, "Top Quay to Village Wharf can't be sailed within the mooring limits at Landing")
}

test "a refusal doesn't name the mooring where the barge is for a closure that's over" {
  closed = closure("2027-05-01T00:00", "2027-05-03T07:00")
  source = two_bridges(wharf: mooring("Village Wharf", closures: [closed]))
  barred = "Village Wharf to Bottom Quay can't be sailed within the mooring limits at"
  expect run("plan", source, "--from 'Village Wharf'") == refusal(1, "{barred} Bridge Landing")
  expect run("plan", source, "--ready 2027-05-03T06:59 --from 'Village Wharf'")
    == refusal(1, "{barred} Village Wharf, Bridge Landing")
}

test "a closure that's over still has to be valid, and can't be at an end" {
  command = each("plan", "windows")
  backwards = closure("2020-01-02T00:00", "2020-01-01T00:00")
  expect run(command, to_closed_lock([mooring("W", closures: [backwards])]))
    == refusal(2, `the route is invalid: "via[1].closures[0]": must end after it starts`)

  (name, end) = each((`"Town Quay"`, "from"), (`"Old Harbour"`, "to"))
  closures = `"closures": [{"from": "2020-01-01T00:00", "until": "2020-01-02T00:00"}]`
  expect run(command, canal.replace(name, "{name}, {closures}"))
    == refusal(2, "the route is invalid: \"{end}\": can't have overnight, max_stay or closures")
}

test "a closure that's over when the barge is ready changes no answer" (seed: u64) {
  world = each_world(seed)
  marked = route_json(with_old_closures(world, seed))
  for command in ["plan", "plan --leave-late", "windows"] {
    expect run(command, marked, options_for(world))
      == run(command, route_json(world), options_for(world))
  }
}
