# Notes

## Open questions
1. **When is the crew's day over?** SPEC.md gives a daily limit and an overnight rest, but no hours
   for either. A limit that started again at midnight would let a crew sail two days' worth in one
   go. So the crew's day runs from 06:00 to 22:00 unless the skipper gives other hours, the barge is
   moored outside them, and the limit applies to each such day.
2. **What counts toward the limit?** Sailing and locking do, since the crew works through both.
   Waiting at a mooring doesn't.
3. **May a lock passage span a break in the lock's hours?** Read to the letter, it only has to start
   and end within them. Here the lock has to be open throughout, or the barge would be shut in it.
5. **Should the skipper be able to say how long the crew has already worked?** Both commands take it
   to be fresh. On the sample canal the crew reaches Grain Basin at 14:55 after 360 minutes. That's
   inside a window there, and a new plan from there leaves at once, which makes 555 minutes on
   `--limit 480`. The alternative is an option for the minutes worked.
6. **Should a change of the clocks be allowed for?** Routes have no time zone, so it isn't. A night
   crew that's under way as the clocks go forward is an hour later than planned, and may find a lock
   shut with no mooring to wait at. The alternative is a time zone in the route.
7. **Can a place be closed until further notice?** Every closure needs an end. One that ends with the
   year 9999 makes `plan` exit with 2, as "the answer runs past the year 9999", without naming the
   place. The alternative is a closure with no end, which gives no safe voyage.

## Rules that must always hold
1. I only ever wait or spend the night at a mooring that's long enough for my barge.
2. I'm never at a lock or a bridge outside its hours, or anywhere that's closed.
3. My crew never works more than its limit in a day, and never during its night.
4. Sailing, locking and waiting add up to the whole voyage.
5. No safe voyage arrives sooner, and I'm only told that there's no voyage if there is none.
6. If I leave at the latest departure I arrive at the same time, and if I leave any later I don't.
7. If my crew hasn't yet worked that day, every minute of a departure window takes me safely to the
   next mooring, and no such minute is left out.
8. Between one day's work and the next, my crew rests at a mooring for at least six hours.

## Other rules
- All times are whole minutes on one clock, with no time zone and no change for summer time. After
  a change of the clocks during a voyage, plan again.
- The crew is taken not to have worked yet on the day that the barge is ready.
- A crew's day may run past midnight, and still has one limit.
- A barge can't slow down or hold in midstream, not even for a minute at a bridge. If there's
  somewhere to lie at a lock or a bridge, the route has to list it as a mooring.
- A mooring fits a barge of exactly its length, and the first and last have to fit too. Moorings are
  never full or closed.
- A passage may end at the minute that a place shuts or a closure starts, and may begin at the minute
  that it opens or a closure ends. Hours that touch or overlap count as one opening.
- A move between two moorings side by side takes no time, but is still made in the crew's day or at
  the minute that it ends.
- Each reach, lock and bridge takes at least a minute. A lock or a bridge with
  `"hours": []` never opens.
- The days in `"sat 22:00-02:00"` are those on which the opening starts.
- A stop is a night's rest if the crew's next day starts during it or as it ends.
- Passing a bridge counts as sailing, and a night's rest as waiting. A voyage starts when the barge
  casts off, so time at the first mooring isn't a stop and isn't counted.
- Of the voyages with the earliest arrival, the one shown leaves each mooring as soon as it safely
  can. The one for the latest departure does the same after its start.
- An unbroken run of safe departures is one window.
- A window's first and last minutes are both safe departures. `windows` exits with 0 even if a leg
  has none.
- If several legs can never be sailed, `plan` names the first.
- An unknown field in a route is refused, and so is an answer that runs past the year 9999.
