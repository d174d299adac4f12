import ./route { Place }
import ./samples { bridge, closed, closed_for_good, eight_hours, lock, may, only_leg, reach }

test "a barge stays moored until it would find the lock open" {
  leg = only_leg([reach(30), lock(20, ["09:00-12:00"])])
  expect next_departure(leg, eight_hours, may("03 07:00")) == may("03 08:30")
}

test "a lock passage may end as the lock shuts, but no later" {
  leg = only_leg([lock(20, ["09:00-12:00"])])
  expect next_departure(leg, eight_hours, may("03 11:40")) == may("03 11:40")
  expect next_departure(leg, eight_hours, may("03 11:41")) == may("04 09:00")
}

test "a lock passage doesn't span a break" {
  leg = only_leg([lock(40, ["09:00-12:00", "12:15-17:00"])])
  expect next_departure(leg, eight_hours, may("03 11:50")) == may("03 12:15")
}

test "a lock and a bridge with no mooring between them have to suit the same departure" {
  leg = only_leg([
    lock(20, ["09:00-12:00"]),
    reach(40),
    bridge(5, ["09:00-09:10", "thu 11:00-11:10"]),
  ])
  expect next_departure(leg, eight_hours, may("03 07:00")) == may("06 10:00")
}

test "a leg that would end in the crew's night waits for the morning" {
  leg = only_leg([reach(60)])
  expect next_departure(leg, eight_hours, may("03 21:00")) == may("03 21:00")
  expect next_departure(leg, eight_hours, may("03 21:01")) == may("04 06:00")
}

test "a closure is passed before it starts or once it has ended" {
  leg = only_leg([reach(10), closed(reach(30), may("03 10:00"), may("03 14:00"))])
  expect next_departure(leg, eight_hours, may("03 09:20")) == may("03 09:20")
  expect next_departure(leg, eight_hours, may("03 09:21")) == may("03 13:50")
}

test "a closure of many years is waited out" {
  years_later = 52_000 * minutes_per_week
  leg = only_leg([
    closed(lock(20, ["tue 09:00-12:00"]), may("01 00:00"), may("03 00:00") + years_later),
  ])
  expect next_departure(leg, eight_hours, may("03 07:00")) == may("04 09:00") + years_later
}

test "a passage may end as a place closes for good, but no later" {
  leg = only_leg([reach(10), closed_for_good(reach(30), may("03 10:00")), reach(60)])
  expect next_departure(leg, eight_hours, may("03 09:20")) == may("03 09:20")
  expect next_departure(leg, eight_hours, may("03 09:21")) is none
}

test "a place that's closed for good is only blamed if the leg could otherwise be sailed" {
  shut = closed_for_good(reach(30), may("01 00:00"))
  expect closed_places_to_blame(only_leg([shut, reach(450)]), eight_hours).size == 1
  expect closed_places_to_blame(only_leg([shut, each(reach(451), lock(20, []))]), eight_hours) == []
}

test "some legs can never be sailed" {
  via: List<Place> = each(
    [reach(481)],
    [lock(20, [])],
    [lock(20, ["09:00-09:19"])],
    [lock(20, ["23:00-05:00"])],
    [lock(20, ["09:00-10:00"]), bridge(5, ["12:00-12:10"])],
  )
  expect next_departure(only_leg(via), eight_hours, may("03 07:00")) is none
}
