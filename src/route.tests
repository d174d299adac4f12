import ./samples { lock, mooring, reach, through }

fn outline(legs: [Leg]) -> List<Text> {
  legs.map(leg => "{leg.from.name} {leg.minutes()} {leg.to.name}")
}

test "a mooring fits a barge of exactly its length, and is passed by a longer one" {
  canal = through([reach(30), mooring("Quay", 38.50), lock(20, ["07:00-19:00"]), reach(5)])
  expect outline(canal.legs(38.50)) == ["Start 30 Quay", "Quay 25 End"]
  expect outline(canal.legs(38.51)) == ["Start 55 End"]
}

test "moorings side by side make a leg of no minutes" {
  expect outline(through([mooring("Quay"), reach(9)]).legs(20)) == ["Start 0 Quay", "Quay 9 End"]
}

test "the barge has to fit at both ends" {
  short = Mooring { name: "Jetty", max_length: 15 }
  expect Route { ..through([]), from: short }.legs(20) fails MooringTooShort { mooring: short }
  expect Route { ..through([]), to: short }.legs(20) fails MooringTooShort { mooring: short }
}
