import ./samples { landing, leaving, lock, mooring, reach, through }

fn outline(legs: [Leg]) -> List<Text> {
  legs.map(leg => "{leg.from.name} {leg.minutes()} {leg.to.name}")
}

test "a mooring fits a barge of exactly its length, and is passed by a longer one" {
  canal = through([reach(30), mooring("Quay", 38.50), lock(20, ["07:00-19:00"]), reach(5)])
  expect outline(canal.legs(38.50)) == ["Start 30 Quay", "Quay 25 End"]
  expect outline(canal.legs(38.51)) == ["Start 55 End"]
}

test "moorings side by side make a leg of no minutes" {
  expect outline(through([mooring("Quay"), reach(9)]).legs(20)) == ["Start 0 Quay", "Quay 9 End"]
}

test "the barge has to fit at both ends" {
  short = Mooring { name: "Jetty", max_length: 15 }
  expect Route { ..through([]), from: short }.legs(20) fails MooringTooShort { mooring: short }
  expect Route { ..through([]), to: short }.legs(20) fails MooringTooShort { mooring: short }
}

test "the rest of a route starts at the named mooring, which keeps its limits" {
  canal = through([reach(30), mooring("Quay"), landing("Landing"), reach(5), mooring("Wharf")])
  expect canal.starting_at("Start") == canal
  expect canal.starting_at("Landing") == leaving(landing("Landing"), [reach(5), mooring("Wharf")])
  expect canal.starting_at("Wharf") == leaving(mooring("Wharf"), [])
}

test "only a mooring's exact name will do" {
  canal = through([lock(20, []), mooring("Quay"), reach(5)])
  name = each("Lock", "Reach", "quay", "Quay ", "Qua", "")
  expect canal.starting_at(name) fails BadStart.unknown(given) and given == name
  expect canal.starting_at("End") fails BadStart.last("End")
  expect through([lock(20, []), mooring("Lock")]).starting_at("Lock")
    == leaving(mooring("Lock"), [])
}

test "a name that two moorings share is refused, wherever they are and whatever their length" {
  canal = through([mooring("Start"), mooring("A"), mooring("A", 1), mooring("B"), mooring("End")])
  name = each("Start", "A", "End")
  expect canal.starting_at(name) fails BadStart.ambiguous(given) and given == name
  expect canal.starting_at("B") == leaving(mooring("B"), [mooring("End")])

  ring = Route { ..through([]), from: canal.to }
  expect ring.starting_at("End") fails BadStart.ambiguous("End")
}
