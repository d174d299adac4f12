# Barge passage through locks

This program plans a barge's voyage along a canal or a river. A barge can't stop in midstream when a
lock is shut or the crew's day is over, so every wait and every night has to be spent at a mooring
that fits it and allows the stay. Given a route and the crew's daily limit, the program finds the
earliest arrival, the stops on the way and the latest departure with the same arrival. It also lists
the times at which it's safe to leave each mooring.

It's a library written in Stet, with a small command that drives it.

## Planning a voyage

Run `stet build` in this folder, which writes the command to tmp/main. This example plans the sample
route for a barge of 38.5 metres, whose crew works at most 480 minutes a day and is ready at 07:00.

```
$ tmp/main plan examples/canal.json --length 38.5 --limit 480 --ready 2027-05-03T07:00
Earliest arrival: 2027-05-04 11:15
Latest departure with that arrival: 2027-05-03 12:35

2027-05-03 07:00  leave Town Quay
2027-05-03 07:50  wait at Mill Wharf until 2027-05-03 09:45
2027-05-03 09:55  pass Mill Lock (25 min)
2027-05-03 13:00  pass Station Bridge (5 min)
2027-05-03 14:55  rest overnight at Grain Basin until 2027-05-04 08:00
2027-05-04 10:30  pass Harbour Lock (30 min)
2027-05-04 11:15  arrive at Old Harbour

500 sailing + 55 locking + 1140 waiting = 1695 min
```

The timetable leaves each mooring as soon as that's safe. The skipper could also stay at Town Quay
until 12:35 and arrive at the same time, and `--leave-late` shows the timetable for that.

## Legs, stretches and windows

- A *leg* runs from one mooring that fits the barge to the next, and is sailed without stopping.
- A mooring is *free* if the barge may lie there as long as it likes. It's *limited* if it bars
  nights, has a longest stay or has a closure. A closure that ends at or before the time when the
  barge is ready doesn't count.
- A *stretch* is the legs from the barge's start, or a free mooring, to the next free one. If all the
  moorings are free, as on the sample route, each leg is a stretch by itself.
- A *window* is a time during which the barge can set out on a leg and reach the end of that leg's
  stretch, if it waits in the right places on the way.

The `windows` command lists each leg's windows.

```
$ tmp/main windows examples/canal.json --length 38.5 --limit 480 --ready 2027-05-03T07:00
Town Quay to Mill Wharf (50 min)
  2027-05-03 07:00 to 2027-05-03 21:10
  2027-05-04 06:00 to 2027-05-04 06:59
Mill Wharf to Grain Basin (310 min)
  2027-05-03 09:45 to 2027-05-03 09:55
  2027-05-03 13:15 to 2027-05-03 13:25
Grain Basin to Old Harbour (195 min)
  2027-05-03 07:00 to 2027-05-03 16:00
```

You may wait where you are for any of the first leg's windows. Those of later legs leave out the
work on earlier legs and the limits of the mooring that you're leaving, so following one window after
another can break the crew's limit or a mooring's.

## Options

Both commands need the first three options.

| Option | Meaning |
|-|-|
| `--length METRES` | The barge's length |
| `--limit MINUTES` | The most that the crew sails and locks in a day |
| `--ready TIME` | When the barge can leave |
| `--from NAME` | The mooring where the barge is at `--ready`, if it isn't the route's first |
| `--day HOURS` | The crew's day, 06:00-22:00 by default and at most 18 hours. The barge is moored outside it |
| `--worked MINUTES` | What the crew has already sailed and locked in the crew's day in which `--ready` falls, from 0 (the default) to 1440 |
| `--leave-late` | With `plan`, shows the timetable for the latest departure |
| `--days N` | With `windows`, how many days to list from `--ready`, 1 by default |

`plan` exits with 1 if there's no safe voyage from `--ready` on. Both commands exit with 2 for bad
input, and with 3 if their output was lost.

A night's rest is at least six hours, so sailing round the clock in shifts isn't planned. Locks and
bridges may still be open all day. Routes have no time zone, so a change of the clocks isn't allowed
for. If they change during a voyage, plan again.

## Planning again on the way

Keep the route file as it is, and say where you are with `--from`. Nothing before `--ready` is known
but `--worked`, so give that too, or the crew is taken to be fresh.

```
$ tmp/main plan examples/canal.json --length 38.5 --limit 480 --ready 2027-05-03T10:30 \
    --worked 50 --from 'Mill Wharf'
Earliest arrival: 2027-05-04 11:15
Latest departure with that arrival: 2027-05-03 13:25

2027-05-03 13:15  leave Mill Wharf
2027-05-03 13:25  pass Mill Lock (25 min)
2027-05-03 16:30  pass Station Bridge (5 min)
2027-05-03 18:25  rest overnight at Grain Basin until 2027-05-04 08:00
2027-05-04 10:30  pass Harbour Lock (30 min)
2027-05-04 11:15  arrive at Old Harbour

450 sailing + 55 locking + 815 waiting = 1320 min
```

`windows` lists only the legs from there on. The places behind you play no part, though the whole
file has to be valid.

- The name must match a mooring's exactly. It's bad input if no mooring has it, if more than one
  does, or if it's the last mooring's. Your barge has to fit there.
- If the mooring is limited, `plan` keeps its [limits](#a-moorings-limits) until you leave, and says
  so if it can't. Your stay is counted from `--ready`, so allow for any time that you've already
  spent at a mooring with a `max_stay`.
- `windows` judges that stay in the same way, and lists only the minutes that you may wait for.
- **If your crew stopped late, give a later `--ready`,** at least six hours after it stopped. A crew
  that tied up at 02:00 should give 08:00, or it may be told to leave at 06:00.
- **If you're already spending a night where that's barred, give the start of the crew's day** as
  `--ready`. With a time in the night, there's no voyage, and no window from there.

## Writing a route

A route is a JSON file like [examples/canal.json](examples/canal.json). `from` and `to` are
moorings, and `via` lists the places between them in order, each with its `type`.

| Type | Fields | Optional |
|-|-|-|
| `mooring` | `name`, `max_length` in metres | `overnight`, `max_stay`, `closures` |
| `reach`, which is open water | `minutes` to sail it | `name`, `closures` |
| `lock`, `bridge` | `name`, `minutes` to pass it, `hours` | `closures` |

- `hours` repeat every week: `["07:00-12:00", "mon-fri,sun 13:00-19:00", "sat 22:00-02:00"]`. One
  that's always open has `["00:00-24:00"]`.
- `closures` are dated: `[{"from": "2027-05-04T00:00", "until": "2027-05-04T08:00"}]`. Leave out
  `until` if the place is closed until further notice. If the barge can't get past in time, `plan`
  says so and names the place.

### A mooring's limits

A mooring in `via` may limit a stay, which runs from the barge's arrival to its departure, nights
included. The barge may always sail straight past. `from` and `to` can't have these fields.

| Field | Meaning |
|-|-|
| `"overnight": false` | No night's rest here, as at a lock's landing |
| `"max_stay": 1440` | The longest stay, from 1 to 525600 minutes |
| `"closures": […]` | No stay may overlap one. They're written as for a reach |

A plan may end a day early, or hold back for days, to keep the limits further on. If they're all that
keeps the barge from getting through a stretch, `plan` says so:

```
barge: Village Wharf to Bottom Quay can't be sailed within the mooring limits at Bridge Landing
```

## The library

The library reads no files and no clock. Add it to a project with `stet add DIR navigation/barge`,
where DIR is this folder. [barge.stet](barge.stet) lists all that it offers.

```stet
import navigation/barge { Crew }

fn nights_on_the_way(route_json: Str) -> Int {
  ready = barge.parse_time("2027-05-03T07:00") else panic("that's a time")
  plan = barge.plan(barge.parse_route(route_json), 38.5, Crew { daily_limit: 480 }, ready)
  plan.soonest.stops.count(stop => stop.is_overnight)
}
```

If `plan` fails with `Impassable { leg }`, `barge.closed_places_to_blame(leg, crew)` gives the places
that are closed until further notice, each with its `closed_from`, or nothing if the reason is
another. `MooringLimits { stretch }` has the legs of a stretch that only its limits bar.

For the windows, pass `route.legs(length)` to `barge.route_windows`, with a period that starts when
the barge is ready at the first leg's mooring. `barge.departure_windows` does the same for one leg.
Both panic if the last leg ends at a limited mooring, since its windows then depend on later legs.

To plan again on the way, use `route.starting_at("Mill Wharf")` in place of the route, for a plan or
for windows. If it fails, its `BadStart` is `unknown`, `ambiguous` or `last`, and holds the name.

`mooring.is_free_from(ready)` tells a free mooring from a limited one. A `Route` may start at either,
but its end has to be more than free: it can't have even a closure that's over, and trying to make
such a route is a panic. `mooring.is_free()` is that stricter test, and is only for a route's end.

If the crew has already worked that day, give it `worked: Worked { minutes: 360, as_of: ready }`.

A `Crew` can't be made with a `day` of more than 18 hours, and trying to is a panic. Check hours that
come from a user with `CrewDay.of(period)`, which is none if they're too long.

## What's proved

`stet prove` proves what follows for every route, whenever the library returns an answer or a
refusal.

Both of a plan's voyages are *safe*, which means:

- The barge leaves no sooner than it's ready, and passes the whole route in order. It starts, stops
  and ends only at moorings that fit it.
- It never spends a night where that's barred, overstays a mooring, or lies at one that's closed.
  That includes its wait at the start.
- Each lock and bridge is open for the whole of its passage, and no passage meets a closure.
- The barge is under way only in the crew's day, and for no more than the limit in any one, counting
  what the crew had already worked.

`voyage.is_safe_voyage` says so exactly, in the terms of src/timetable.stet and src/safety.stet.
These are proved too:

- Once the barge has cast off, it lies at a mooring for at least six hours between one day's work
  and the next.
- No safe voyage arrives sooner.
- The voyage with the latest departure has the same arrival, and no safe one that leaves later does.
- Each voyage leaves every mooring as soon as it safely can. The one with the latest departure does
  so from that departure on.
- A plan is refused only if there's no safe voyage from when the barge is ready.
- A refusal names an end of the route that's too short, or is about the first stretch that the barge
  can't get through. If only its moorings' limits are in the way, it names the stretch. Otherwise it
  names the first leg there that can't be sailed even without them.
- If that leg could be sailed without its closures, it has a place that's closed for good, and
  `closed_places_to_blame` gives every such place on the leg. If it couldn't, that gives none.
- The list of stops has every wait after the barge casts off. An overnight stop takes in the whole of
  a crew's night, and any other stop none of it.
- Sailing is the minutes on reaches and at bridges, locking those in locks and waiting those at
  moorings. They add up to the time from departure to arrival.
- A leg's windows have exactly the minutes, in the period that's asked for, at which the barge can
  leave and safely reach the end of that leg's stretch, which is a free mooring. On the first leg,
  it must also be allowed to stay where it is until then. They're in order, with gaps between them.
- `starting_at` gives the named mooring and all that's ahead of it unchanged, and nothing that's
  behind. For the first mooring, that's the same route. It fails exactly if no mooring has the name,
  more than one has, or the last has, and the reason that it gives is true.
- Planning and listing windows never run forever.

Two things are left out of the proofs, so check them yourself:

- Nothing that happened before you were ready is known, but for the minutes worked that you give. A
  stay that began earlier can run past a mooring's limit, and a crew that stopped late can get less
  than six hours' rest before it casts off.
- A later leg's window doesn't count the work on earlier legs, or check that you may lie at its
  mooring until then.

The command is proved to pass the library your length, limit, day, minutes worked, ready time and
number of days, provided that it reads them rightly. Which route it passes, including that it starts
at `--from`, and what it does with the answer, are only tested.

## What's only tested

`stet test --scripts` runs the tests, which are all that checks these things:

- Routes, times, hours and options are read rightly. That includes finding the earliest of a place's
  closures that have no end.
- A closure that's over changes nothing that's printed. It's proved not to make a mooring limited,
  wherever that settles the end of a stretch.
- The command prints the right text and exits with the right code. That includes which voyage
  `--leave-late` shows, the reason that's given for a refusal, and that control characters in names
  are replaced.
- The search ends soon. [How long it takes](#how-long-it-takes) has the times.

The library's answers and both commands' output, with the reason for a refusal, are also compared
with a minute-by-minute model on random voyages. Those include 18-hour days, minutes already worked,
closures with no end, limited moorings, legs of a minute, moorings side by side and starts part of
the way along.

Overflow is checked at run time, and needs a time far outside the years 0 to 9999 that the command
accepts.

## How long it takes

Each of these takes about a quarter of a second or less, for `plan` or for a day's `windows`:

- A route of 40,000 locks, or a lock with 10,000 closures.
- A stretch of 1,000 locks with a landing each.
- The same with a mooring that the barge needs closed for years or for good, however far off that
  ends, even between two bridges that open every ten minutes.

Three kinds of route still take longer:

- `windows` is slow on a long stretch, as the time grows with the square of its length. It takes 3
  to 6 seconds on 10,000 locks with landings. It takes as long on 1,000 that all open every ten
  minutes, or 20 to 30 seconds with `--days 30`.
- Many closures in a row are slow at moorings that the barge needs. Each long one costs a little, and
  one of a week or less is tried an opening at a time. With a pontoon between two such bridges, `plan`
  takes half a second or more if it has a closure for each day of a year, so write that as one. It
  takes 2 to 3 seconds for 100 such pontoons that reopen one after another.
- A great many closures at one place are slow, since the time can grow with their square. It takes 1
  to 2 seconds for 80,000.

Of 3,000 random routes of up to 1,000 locks, with frequent openings and closures of all lengths, a
few took over a second and none took two.
