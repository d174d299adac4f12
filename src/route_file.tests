import ./samples {
  at_most, bridge, closed, closed_for_good, landing, lock, may, mooring, reach, through,
}

const source = `
  {
    "from": {"name": "Start", "max_length": 100},
    "via": [
      {"type": "reach", "name": "Reach", "minutes": 30,
       "closures": [{"from": "2027-05-04T08:00", "until": "2027-05-04T09:00"}]},
      {"type": "mooring", "name": "Quay", "max_length": 38.5},
      {"type": "lock", "name": "Lock", "minutes": 20, "hours": ["07:00-12:00", "mon-fri 13:00-19:00"],
       "closures": [{"from": "2027-05-05 00:00", "until": "2027-05-07 00:00"}]},
      {"type": "bridge", "name": "Bridge", "minutes": 5, "hours": []}
    ],
    "to": {"name": "End", "max_length": 100}
  }
  `

test "each kind of place is read" {
  expect parse(source) == through([
    closed(reach(30), may("04 08:00"), may("04 09:00")),
    mooring("Quay", 38.5),
    closed(lock(20, ["07:00-12:00", "mon-fri 13:00-19:00"]), may("05 00:00"), may("07 00:00")),
    bridge(5, []),
  ])
}

test "a place is closed for good from the earliest of its closures that have no end" {
  endless =
    `{"from": "2027-05-09 00:00"}, {"from": "2027-05-07 00:00"}, {"from": "2027-05-08 00:00"}`
  dated = parse(source).via
  read = parse(source.replace(`"closures": [`, `"closures": [` + endless + ", ")).via
  expect read == [
    closed_for_good(dated[0], may("07 00:00")),
    dated[1],
    closed_for_good(dated[2], may("07 00:00")),
    dated[3],
  ]
}

fn complaint(right: Str, wrong: Str) -> Text {
  _ = parse(source.replace(right, wrong)) catch e { return "{e}" }
  "none"
}

test "a mistake is refused, with where it is" {
  expect complaint(`"closures"`, `"closure"`)
    == `"via[0]": line 5: closure isn't allowed here. Did you mean closures?`
  expect complaint(`, "hours": []`, "") == `"via[3].hours": is needed`
  expect complaint("mon-fri", "weekdays")
    == `"via[2].hours[1]": must be hours like 07:00-19:00 or mon-fri,sun 07:00-19:00`
  expect complaint("05-04T08", "05-32T08")
    == `"via[0].closures[0].from": must be a time like 2027-05-03T08:30`
  expect complaint("05-04T09", "05-04T08") == `"via[0].closures[0]": must end after it starts`
  expect complaint("05-04T09", "05-32T09")
    == `"via[0].closures[0].until": must be a time like 2027-05-03T08:30`
  expect complaint(`"2027-05-04T09:00"`, "null").starts_with(`"via[0].closures[0].until": `)
  expect complaint(`"until"`, `"untill"`).contains("untill isn't allowed here")
  expect complaint(`"from": "2027-05-04T08:00", `, "") == `"via[0].closures[0].from": is needed`
  expect complaint(`"minutes": 30`, `"minutes": 0`) == `"via[0].minutes": must be 1 to 5259492000`
  expect complaint("38.5", "0") == `"via[1].max_length": must be more than 0`
  expect complaint("38.5", "38.499")
    == `"via[1].max_length": must have at most 2 digits after the point`
  expect complaint(`"bridge"`, `"tunnel"`)
    == `"via[3].type": must be mooring, reach, lock or bridge`
}

fn quay_with(fields: Str) -> Place { parse(source.replace("38.5", "100, {fields}")).via[1] }

test "a mooring's limits are read" {
  expect quay_with(`"overnight": true, "closures": []`) == mooring("Quay")
  expect quay_with(`"overnight": false, "max_stay": 1`) == at_most(1, landing("Quay"))
  expect quay_with(`"max_stay": 525600`) == at_most(525_600, mooring("Quay"))

  closures =
    `{"from": "2027-05-09 00:00"}, {"from": "2027-05-04 08:00", "until": "2027-05-05 08:00"}`
  expect quay_with(`"closures": [` + closures + "]")
    == closed_for_good(closed(mooring("Quay"), may("04 08:00"), may("05 08:00")), may("09 00:00"))
}

test "any other value for a limit is refused" {
  (field, value) = each(
    ("overnight", each("null", "0", `"false"`)),
    ("max_stay", each("null", "0", "-1", "525601", "1.5", `"30"`)),
    ("closures", each("null", `[{}]`, `[{"from": "2027-05-04 08:00", "until": null}]`)),
  )
  expect complaint("38.5", "38.5, \"{field}\": {value}").starts_with("\"via[1].{field}")
}

test "the route's ends can't have limits, even ones that allow everything" {
  end = each(`"Start"`, `"End"`)
  field = each(`"overnight": true`, `"max_stay": 525600`, `"closures": []`)
  expect complaint(end, "{end}, {field}").ends_with("can't have overnight, max_stay or closures")
}

test "a damaged file is read or refused, without a panic" (position: u16, new_byte: u8?) {
  var damaged = copy source.bytes
  index = Int(position) % damaged.size
  if new_byte is some(byte) { damaged[index] = byte } else { damaged.truncate(index) }
  _ = parse(damaged) catch _ { return }
}
