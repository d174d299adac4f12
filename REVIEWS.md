# Reviews

## 2027-01-07, second review, at 15a0a38

One new bug, of speed. No wrong answer or panic was found. The code hasn't changed since the first
review, so its bug and its questions are still open.

### Bug: a plan for 1,000 locks takes up to a minute if a pontoon between two bridges is to close

The route has 1,000 locks with a landing each, and ends at two bridges that open for five minutes in
every ten. The pontoon between the bridges closes until further notice, the night after the barge
has gone by. Unlike the first review's route, it has no dated closure. This Python prints it:

```python
import json
def mooring(name, **limits): return {"type": "mooring", "name": name, "max_length": 40, **limits}
def reach(minutes): return {"type": "reach", "minutes": minutes}
def clock(minute): return f"{minute // 60:02}:{minute % 60:02}"
hours = [f"{clock(m)}-{clock(m + 5)}" for m in range(0, 1440, 10)]
lock = {"type": "lock", "name": "Lock", "minutes": 20, "hours": ["07:00-19:00"]}
bridge = {"type": "bridge", "name": "Bridge", "minutes": 5, "hours": hours}
pontoon = mooring("Pontoon", closures=[{"from": "2027-09-06T00:00"}])
via = [reach(40), lock, mooring("Landing", max_stay=1440)] * 1000
via += [reach(2), bridge, pontoon, reach(2), bridge]
print(json.dumps({"from": {"name": "A", "max_length": 40}, "via": via,
                  "to": {"name": "Z", "max_length": 40}}))
```

```
tmp/main plan route.json --length 38 --limit 480 --ready 2027-05-03T07:00
```

- **Right:** an answer in about a second at most, as the ticket on moorings' limits asks for 1,000
  locks with a landing each. README.md says about a tenth of a second, and its advice to leave out
  `until` is followed here. With `"overnight": false` in place of the pontoon's closure, `plan`
  prints the same voyage in 0.01 s.
- **Seen:** `plan` prints nothing for 50 s, and then that voyage. `windows` takes 6 s, and so does
  the refusal if the pontoon is closed already.
- Bridges that open only from 06:00 to 22:00 suffer too: `plan` took 13 s if they open every quarter
  of an hour, and 3 s if every half hour. With 100 locks and the ten-minute bridges, and the pontoon
  closing on 2027-05-16, it took 3 s.
- A milder case needs no closure at all. Take the 1,000 locks alone, and give each `"minutes": 5`
  and the bridges' hours. `plan` takes 0.1 s, but `windows` takes 3 s, or 17 s with `--days 30`.

### For the owner to decide

These follow on from the first review's five. Both have a barge of 38 m and a limit of 480, and are
ready at 07:00 on 2027-05-03.

6. **The library lists windows that strand a barge, if it's given only some of the legs.** The route
   is a reach of 60 minutes, mooring W with `"overnight": false`, and a lock of 20 minutes that's
   open 09:00-17:00. Given both legs, `route_windows` ends the first one's window at 15:40. Given
   `legs[..1]`, it runs on to 21:00 with no warning, which means a night at W. README.md says to pass
   all the legs, but `departure_windows` panics for that same leg. Should `route_windows` too?
7. **A closure that's long over can take away every window to a good mooring.** The route is a reach
   of 60 minutes, mooring W, and a lock that's closed until further notice. `windows` lists 07:00 to
   21:00 for the leg to W. If the file still has a closure of W for one day in 2020, it says "no safe
   departure", though the barge could lie there as long as it likes. The ticket does say "any
   closure". Should one that ended before `--ready` be left out?

### What was tried

- 4,000 random locks against a new minute-by-minute reading of their hours and closures, with lists
  and ranges of days, hours past midnight, and dates in the years 1 to 9999. Every window agreed.
- 10,000 random routes timed to the minute, of which 8,400 had a plan. Planning again with `--from`
  and `--worked` at each mooring of both timetables gave the same arrival, and each departure from
  one was in a window. Being ready at the latest departure kept the arrival, and a minute later
  didn't. Doubling and shuffling hours and closures, and adding short moorings, changed nothing.
- Over 4,000 timed routes of up to 1,000 locks, with frequent openings, tides, weekly works, winter
  stoppages and moorings that close for good. About one in 90 took over 2 s, and the worst took 44 s.
- Refusals that name 5,000 landings or 400 closed locks, which aren't cut short.
- Files with a byte-order mark or in UTF-16, numbers with exponents or too many digits, and names
  with joiners, direction marks or line separators. Each was read rightly or refused with exit code
  2. An option that's given twice takes its last value.
- `--days 2900000`, and windows that run past the year 9999.

## 2027-01-07, at dcf50d0

One bug, of speed. No wrong answer or panic was found.

### Bug: `plan` takes 100 seconds on 60 locks if a quay is about to close until 9999

The route has two flights of 30 locks, with landings that bar nights. The quay between them closes
tomorrow at 08:00, and its `until` is in 9999, as the owner once wrote for "no date yet". This
Python prints it:

```python
import json
def mooring(name, **limits): return {"type": "mooring", "name": name, "max_length": 40, **limits}
leg = [{"type": "reach", "minutes": 5},
       {"type": "lock", "name": "Lock", "minutes": 10, "hours": ["07:00-19:00"]}]
flight = (leg + [mooring("Landing", overnight=False)]) * 29 + leg
quay = mooring("Quay", closures=[{"from": "2027-05-04T08:00", "until": "9999-12-31T00:00"}])
print(json.dumps({"from": {"name": "A", "max_length": 40}, "via": flight + [quay] + flight,
                  "to": {"name": "Z", "max_length": 40}}))
```

```
tmp/main plan route.json --length 38 --limit 480 --ready 2027-05-03T07:00
```

- **Right:** an answer in about a second at most, which is what the ticket on moorings' limits asks
  for 1,000 locks with a landing each. The barge leaves the quay before it closes, so the closure's
  end doesn't matter. Without `until`, both commands print the same as with it, in 0.003 s.
- **Seen:** `plan` prints nothing for 100 s, and then the right voyage, which arrives on 2027-05-04
  at 14:25. `windows` takes 15 s. README.md advised leaving out `until`, but gave half a second for
  one mooring that's closed until 9999.
- Smaller routes suffer too. With two flights of 15 locks and reaches of 20 minutes, `plan` took a
  minute, or 0.6 s with the closure ending in 2099. With two of 4 and reaches of 100, it took 12 s.

### For the owner to decide

README.md or NOTES.md allows each of these, but each could hurt a skipper. All have `--length 38`
and `--limit 480`, and times are on 2027-05-03 unless they say otherwise.

1. **Planning again can overstay a mooring.** The route is a reach of 50 minutes, mooring W with
   `"max_stay": 120`, and a lock of 20 minutes that's open 11:00-12:00. A skipper who tied up at 07:50
   gives `--from W` and is ready at 09:30. The plan leaves at 11:00, after a stay of 190 minutes, with
   no warning. Should there be an option for when the barge tied up?
2. **`windows --from` can offer only a window that needs a barred night.** The route goes on from W,
   which has `"overnight": false`, by a reach of 10 minutes and a lock of 20 that's open 09:00-17:00.
   Ready at 17:00, `windows` lists 08:50 to 16:30 the next day with no warning, while `plan` says that
   there's no voyage. Should `windows` leave out such minutes, or mark them?
3. **A skipper who's already breaking a limit gets no plan.** At that same W and ready at 05:45,
   `plan` exits with 1 for "mooring limits at W", though the barge could leave at 08:50 and no choice
   can now avoid the night there. Should it give the soonest way on, with a warning?
4. **The rest before casting off can be under six hours.** On the sample canal, a crew that was held
   up ties up at Grain Basin at 02:00 on 2027-05-05, and plans again then with `--worked 480`. It's
   told to leave at 06:00, after four hours. Should the six hours count from when it stopped work?
5. **`--from` without `--worked` takes the crew to be fresh.** The sample's plan reaches Grain Basin at
   14:55 after 360 minutes' work. Planning again there with `--from` alone sends the barge straight
   on, which makes 555. Should `--from` need `--worked`, or print a reminder?

### What was tried

- 3,000 random routes against a new brute-force model on a half-hour grid, with limits, closures,
  hours and crew's days past midnight, `--worked`, `--from`, and dates around 1900, 2001 and a leap
  day. Both timetables, whether a plan is refused, and the windows at each half hour all agreed.
- Odd times, lengths and hours, and the ends of the calendar. Names that are empty, accented or very
  long, or have dashes, quotes or control characters.
- Route files that are cut short, doubled, deeply nested, in Latin-1, piped in or behind a link, or
  that have repeated, misspelled or null fields. Each was read rightly or refused with exit code 2.
- 1,000 random routes of 1,000 locks with landings and closures of up to a year. None took more than
  about a tenth of a second.
- The library from another project: README.md's example, `starting_at` twice, and minutes worked at
  the edge of the limit.
