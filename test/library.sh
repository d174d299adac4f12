#!/bin/sh
# Adds the library to a new project, and plans a voyage from there. It starts in an empty folder.
set -eu

project=$(cd "$(dirname "$0")/.." && pwd)
stet new caller tool empty > /dev/null
cd caller
stet add "$project" navigation/barge
cp "$project/examples/canal.json" src/

cat > src/main.stet <<'END'
import navigation/barge { BadStart, Crew }

const canal: Str = embed "canal.json"

fn main() {
  ready = barge.parse_time("2027-05-03T07:00") else panic("that's a time")
  plan = barge.plan(barge.parse_route(canal), 38.5, Crew { daily_limit: 480 }, ready)
  Console.print(barge.format_time(plan.soonest.arrival) else "past the calendar")

  ahead = barge.parse_route(canal).starting_at("Grain Basin")
  again = barge.plan(ahead, 38.5, Crew { daily_limit: 480 }, ready)
  Console.print(barge.format_time(again.soonest.arrival) else "past the calendar")
  _ = ahead.starting_at("Town Quay") catch e {
    if e is BadStart.unknown(name) { Console.print("{name} is behind") }
  }
}
END

stet run src/main.stet > out
printf '%s\n' '2027-05-04 11:15' '2027-05-03 10:15' 'Town Quay is behind' | diff - out
