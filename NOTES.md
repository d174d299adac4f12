# Notes

## Rules that must always hold
1. I only ever wait or spend the night at a mooring that's long enough for my barge. From when I'm
   ready, I never spend a night where that's barred, overstay a mooring, or lie at one that's closed.
2. I'm never at a lock or a bridge outside its hours, or passing through a reach, a lock or a bridge
   that's closed.
3. My crew never works more than its limit in a day, counting what it had already worked, and never
   works during its night. Once I've cast off, it rests at a mooring for at least six hours between
   one day's work and the next.
4. Sailing, locking and waiting add up to the whole voyage.
5. No safe voyage arrives sooner, and I'm only told that there's no voyage if there's none from when
   I'm ready.
6. If I leave at the latest departure I arrive at the same time, and if I leave any later I don't.
7. If my crew has only done the work that I gave, every minute of a departure window can take me
   safely to a free mooring, and on the first leg I may wait for it. No such minute is left out.
8. Nothing that's behind me delays my voyage or bars it, and saying that I'm at the route's first
   mooring changes no answer.
9. A closure that's over when I'm ready changes no answer.

## Other rules
These are the ones that neither SPEC.md nor README.md gives.

### Times and the crew
- All times are whole minutes.
- A crew's day may run past midnight, and still has one limit.
- The minutes already worked count toward one day's limit only, in both voyages and in the windows,
  and are no part of a voyage or its totals. A night belongs to the day before it, so they change
  nothing if the barge is ready then. More than the limit is the same as exactly the limit.

### Passages and stays
- A barge can't slow down or hold in midstream, not even for a minute at a bridge. If there's
  somewhere to lie at a lock or a bridge, the route has to list it as a mooring.
- A passage or a stay may end at the minute that a place shuts or a closure starts, and may begin at
  the minute that it opens or a closure ends. A stay may be exactly `max_stay` long, and the barge
  may leave at `--ready` even if its mooring is closed then.
- A mooring fits a barge of exactly its length, and is never full. One that's too short doesn't count
  at all, but if it's where the barge starts or ends, both commands exit with 1.
- Moorings side by side each have their own limits. A move between them takes no time, so a crew that
  has reached its limit may make it, but only in the crew's day or at the minute that it ends.

### Plans and windows
- A voyage starts when the barge casts off, so time where it starts isn't a stop and isn't counted.
  A stop is a night's rest if the crew's next day starts during it or as it ends.
- A window is an unbroken run of safe departures, and its first and last minutes are both safe. The
  rest of its stretch counts toward the crew's limit, and may be sailed however long after the listed
  days. The one leg of `departure_windows` is a first leg. `windows` exits with 0 even if a leg has
  none.
- A refusal for "mooring limits" names the stretch's ends and each limited mooring on it. The limits
  of the mooring where the barge starts are among those of the first stretch.
- A refusal for "closed until further notice" gives the time from which each place is closed. That's
  the earliest `from` of its closures that have no `until`, even if a dated closure runs up to it. A
  reach without a name is "a reach".

### Input
- Each reach, lock and bridge takes at least a minute.
- Hours that touch or overlap count as one opening, and `"hours": []` never opens. The days in
  `"sat 22:00-02:00"` are those on which the opening starts.
- An unknown field in a route is refused, and so is `null` for `until`, `overnight`, `max_stay` or
  `closures`. Those last three are refused at the route's two ends whatever their values.
- A closure has to be valid even if it's over, and the library hands such closures back with their
  places.
- `--from` looks at every mooring in the file, even the two ends and those that are too short. So a
  name that the first mooring shares with another is refused too.
- An answer that runs past the year 9999 is refused.
