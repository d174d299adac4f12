# Reviews

## 2027-01-07, at dcf50d0

One bug, of speed. No wrong answer or panic was found.

### Bug: `plan` takes 100 seconds on 60 locks if a quay is about to close until 9999

The route has two flights of 30 locks, with landings that bar nights. The quay between them closes
tomorrow at 08:00, and its `until` is in 9999, as the owner once wrote for "no date yet". This
Python prints it:

```python
import json
def mooring(name, **limits): return {"type": "mooring", "name": name, "max_length": 40, **limits}
leg = [{"type": "reach", "minutes": 5},
       {"type": "lock", "name": "Lock", "minutes": 10, "hours": ["07:00-19:00"]}]
flight = (leg + [mooring("Landing", overnight=False)]) * 29 + leg
quay = mooring("Quay", closures=[{"from": "2027-05-04T08:00", "until": "9999-12-31T00:00"}])
print(json.dumps({"from": {"name": "A", "max_length": 40}, "via": flight + [quay] + flight,
                  "to": {"name": "Z", "max_length": 40}}))
```

```
tmp/main plan route.json --length 38 --limit 480 --ready 2027-05-03T07:00
```

- **Right:** an answer in about a second at most, which is what the ticket on moorings' limits asks
  for 1,000 locks with a landing each. The barge leaves the quay before it closes, so the closure's
  end doesn't matter. Without `until`, both commands print the same as with it, in 0.003 s.
- **Seen:** `plan` prints nothing for 100 s, and then the right voyage, which arrives on 2027-05-04
  at 14:25. `windows` takes 15 s. README.md advised leaving out `until`, but gave half a second for
  one mooring that's closed until 9999.
- Smaller routes suffer too. With two flights of 15 locks and reaches of 20 minutes, `plan` took a
  minute, or 0.6 s with the closure ending in 2099. With two of 4 and reaches of 100, it took 12 s.

### For the owner to decide

README.md or NOTES.md allows each of these, but each could hurt a skipper. All have `--length 38`
and `--limit 480`, and times are on 2027-05-03 unless they say otherwise.

1. **Planning again can overstay a mooring.** The route is a reach of 50 minutes, mooring W with
   `"max_stay": 120`, and a lock of 20 minutes that's open 11:00-12:00. A skipper who tied up at 07:50
   gives `--from W` and is ready at 09:30. The plan leaves at 11:00, after a stay of 190 minutes, with
   no warning. Should there be an option for when the barge tied up?
2. **`windows --from` can offer only a window that needs a barred night.** The route goes on from W,
   which has `"overnight": false`, by a reach of 10 minutes and a lock of 20 that's open 09:00-17:00.
   Ready at 17:00, `windows` lists 08:50 to 16:30 the next day with no warning, while `plan` says that
   there's no voyage. Should `windows` leave out such minutes, or mark them?
3. **A skipper who's already breaking a limit gets no plan.** At that same W and ready at 05:45,
   `plan` exits with 1 for "mooring limits at W", though the barge could leave at 08:50 and no choice
   can now avoid the night there. Should it give the soonest way on, with a warning?
4. **The rest before casting off can be under six hours.** On the sample canal, a crew that was held
   up ties up at Grain Basin at 02:00 on 2027-05-05, and plans again then with `--worked 480`. It's
   told to leave at 06:00, after four hours. Should the six hours count from when it stopped work?
5. **`--from` without `--worked` takes the crew to be fresh.** The sample's plan reaches Grain Basin at
   14:55 after 360 minutes' work. Planning again there with `--from` alone sends the barge straight
   on, which makes 555. Should `--from` need `--worked`, or print a reminder?

### What was tried

- 3,000 random routes against a new brute-force model on a half-hour grid, with limits, closures,
  hours and crew's days past midnight, `--worked`, `--from`, and dates around 1900, 2001 and a leap
  day. Both timetables, whether a plan is refused, and the windows at each half hour all agreed.
- Odd times, lengths and hours, and the ends of the calendar. Names that are empty, accented or very
  long, or have dashes, quotes or control characters.
- Route files that are cut short, doubled, deeply nested, in Latin-1, piped in or behind a link, or
  that have repeated, misspelled or null fields. Each was read rightly or refused with exit code 2.
- 1,000 random routes of 1,000 locks with landings and closures of up to a year. None took more than
  about a tenth of a second.
- The library from another project: README.md's example, `starting_at` twice, and minutes worked at
  the edge of the limit.
