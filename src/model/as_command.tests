// Puts the model's worlds and answers in the command's terms.
import ../clock
import ./as_library { hours_line, times_of }
import ./rules { Closure, Limits, Obstacle, Part, Refusal, World }

pub fn time(minute: Int) -> Text { clock.format(minute) else panic("that's in the calendar") }

fn json_object(members: [(Str, Text)]) -> Text {
  `{` + members.map(((key, value)) => "\"{key}\": {value}").join(", ") + `}`
}

fn json_list(items: [Text]) -> Text { "[{items.join(", ")}]" }

fn quoted(text: Str) -> Text { "\"{text}\"" }

fn closure_json(closure: Closure) -> Text {
  var members: List<(Str, Text)> = [("from", quoted(time(closure.from)))]
  if closure.until is some(end) { members.push(("until", quoted(time(end)))) }
  json_object(members)
}

fn part_json(part: Part, name: Str) -> Text {
  var members: List<(Str, Text)> = [("name", quoted(name))]
  match part {
    :berth(metres, Limits { overnight, max_stay, closures }) => {
      members.append([("type", quoted("mooring")), ("max_length", "{metres}")])
      if not overnight { members.push(("overnight", "false")) }
      if max_stay is some(minutes) { members.push(("max_stay", "{minutes}")) }
      if not closures.is_empty() {
        members.push(("closures", json_list(closures.map(closure => closure_json(closure)))))
      }
    }
    :obstacle(Obstacle { kind, minutes, shifts, closures }) => {
      members.append([
        ("type", quoted(kind.name)),
        ("minutes", "{minutes}"),
        ("closures", json_list(closures.map(closure => closure_json(closure)))),
      ])
      if kind is not :reach {
        members.push(("hours", json_list(shifts.map(shift => quoted(hours_line(shift))))))
      }
    }
  }

  json_object(members)
}

// Every place is named by its position.
pub fn route_json(world: World) -> Text {
  last = world.parts.size - 1
  json_object([
    ("from", json_object([("name", quoted("0")), ("max_length", "{world.barge}")])),
    ("via", json_list(List.filled_by(last - 1, at => part_json(world.parts[at + 1], "{at + 1}")))),
    ("to", json_object([("name", quoted("{last}")), ("max_length", "{world.barge}")])),
  ])
}

pub fn options_for(world: World) -> Text {
  "--length {world.barge} --limit {world.limit} --ready '{time(world.ready)}'"
    + " --day {times_of(world.crew_shift)} --worked {world.worked}"
    + if world.here > 0 { " --from {world.here}" } else { "" }
}

// Sails from `start` on, and writes out the timetable and its totals as README.md shows them.
pub fn printed_timetable(world: World, start: Int) -> Text {
  berths = world.berths()
  legs = world.prompt_legs(start)
  departure = legs[0].0
  var text = "{time(departure)}  leave {world.here}\n"
  var now = departure, sailing = 0, locking = 0, waiting = 0
  for leg, (leaves, _) in legs {
    if now < leaves {
      activity = if world.has_morning_after(now, leaves) { "rest overnight" } else { "wait" }
      text.add("{time(now)}  {activity} at {berths[leg]} until {time(leaves)}\n")
      waiting += leaves - now
      now = leaves
    }

    for at in berths[leg]..berths[leg + 1] {
      :obstacle(Obstacle { kind, minutes, .. }) = world.parts[at] else continue
      if kind is not :reach { text.add("{time(now)}  pass {at} ({minutes} min)\n") }
      if kind is :lock { locking += minutes } else { sailing += minutes }
      now += minutes
    }
  }

  text.add("{time(now)}  arrive at {world.parts.size - 1}\n\n")
  text + "{sailing} sailing + {locking} locking + {waiting} waiting = {now - departure} min\n"
}

pub fn printed_windows(world: World, days: Int) -> Text {
  berths = world.berths()
  var text = ""
  for leg, windows in world.windows(days) {
    (from, to) = (berths[leg], berths[leg + 1])
    text.add("{from} to {to} ({world.minutes_between(from, to)} min)\n")
    for window in windows {
      text.add("  {time(window.from)} to {time(window.until - 1)}\n")
    }

    if windows.is_empty() { text.add("  no safe departure\n") }
  }

  text
}

pub fn printed_refusal(world: World, refusal: Refusal) -> Text {
  Refusal { from, to, reason } = refusal
  run =
    "{from} to {to} takes {world.minutes_between(from, to)} min with no mooring between that fits"
  match reason {
    :mooring_limits(berths) => {
      names = berths.map(at => "{at}").join(", ")
      "{from} to {to} can't be sailed within the mooring limits at {names}"
    }
    :closed(closed) => {
      places = closed.map(((at, start)) => "at {at} from {time(start)}").join(", and ")
      "{run}, and is closed until further notice {places}"
    }
    :over_limit => "{run}, and the daily limit is {world.limit} min"
    :over_day(minutes) => "{run}, and the crew's day is {minutes} min"
    :no_open_run =>
      "{run}, and no run that starts and ends within one crew's day finds each lock and bridge open"
  }
}
