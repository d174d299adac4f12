import ./samples { bridge, eight_hours, lock, may, mooring, reach, through }

fn sample() -> List<Visit> {
  canal = through([
    reach(30),
    mooring("A"),
    reach(10),
    mooring("B"),
    lock(20, ["09:00-12:00"]),
    bridge(5, ["09:00-12:00"]),
  ])
  visits(canal.legs(40), eight_hours, [may("03 08:00"), may("03 08:30"), may("03 09:00")])
}

test "each place gets its times, whether or not the barge stops there" {
  expect sample().map(visit => (visit.from - may("03 08:00"), visit.until - visit.from))
    == [(0, 30), (30, 0), (30, 10), (40, 20), (60, 20), (80, 5), (85, 0)]
}

test "a bridge counts as sailing" {
  expect totals(sample()) == Totals { sailing: 45, locking: 20, waiting: 20 }
}
