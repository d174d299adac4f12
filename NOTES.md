# Notes

## Open questions
- Is the one leg that the library's `departure_windows` takes a first leg? It's taken to be, so that
  it never offers a wait that's barred. For a later leg's windows, use `route_windows`.

## Rules that must always hold
1. I only ever wait or spend the night at a mooring that's long enough for my barge.
2. I'm never at a lock or a bridge outside its hours, or anywhere that's closed.
3. My crew never works more than its limit in a day, counting what it had already worked, and never
   works during its night.
4. Sailing, locking and waiting add up to the whole voyage.
5. No safe voyage arrives sooner, and I'm only told that there's no voyage if there's none from when
   I'm ready.
6. If I leave at the latest departure I arrive at the same time, and if I leave any later I don't.
7. If my crew has only done the work that I gave, every minute of a departure window can take me
   safely to a free mooring, and on the first leg I may wait for it. No such minute is left out.
8. Once I've cast off, my crew rests at a mooring for at least six hours between one day's work and
   the next.
9. From when I'm ready, I never spend a night where that's barred, overstay a mooring, or lie at one
   that's closed.
10. Nothing that's behind me delays my voyage or bars it.
11. Without `--from`, I'm at the route's first mooring, and naming that one changes no answer.
12. A closure that's over when I'm ready changes no answer.

## Other rules
- Nothing before `--ready` is known but `--worked`, which is 0 unless it's given, even with `--from`.
  So time that was already spent at a mooring doesn't count toward its `max_stay`, and the rest before
  casting off may be under six hours if the crew stopped late.
- The barge is moored outside the crew's day, and the limit applies to each such day.
- Sailing and locking count toward the limit. Waiting at a mooring doesn't.
- A lock has to be open for the whole of a passage, which can't span a break in its hours.
- All times are whole minutes on one clock.
- The minutes already worked count toward the limit of the crew's day in which the barge is ready,
  and no other's, in both voyages and in the windows. They're no part of a voyage or its totals.
- A night belongs to the day before it, so minutes worked change nothing if the barge is ready then.
- Having worked more than the limit is the same as exactly the limit, and still allows a move between
  two moorings side by side.
- A crew's day may run past midnight, and still has one limit.
- A barge can't slow down or hold in midstream, not even for a minute at a bridge. If there's
  somewhere to lie at a lock or a bridge, the route has to list it as a mooring.
- A mooring fits a barge of exactly its length. The one where the barge starts and the last have to
  fit too, or both commands exit with 1. Moorings are never full.
- `--from` looks at every mooring in the file, even the two ends and those that are too short. So a
  name that the first mooring shares with another is refused too.
- A mooring is limited if it bars nights, has a longest stay or has a closure that doesn't end by
  `--ready`. Otherwise it's free. A stretch is the legs from the barge's start, or a free mooring, to
  the next free one.
- A closure that's over still has to be valid. The library hands places back as they were given, with
  such closures, and a `Route` can't end at a mooring that has one.
- A stay runs from arrival to departure, nights included. It may be exactly `max_stay` long, end at
  the minute that a closure starts, and begin at the minute that one ends.
- The barge may sail straight past any mooring, even a closed one, since it isn't then at it.
- Moorings side by side each have their own limits, and one that's too short doesn't count at all.
- The stay where the barge starts runs from `--ready` to its departure, in both voyages. It may leave
  at `--ready` even if that mooring is closed. If it's ready in the night where nights are barred,
  there's no voyage, and the first leg has no window.
- A route file's two ends have no limits. `overnight`, `max_stay` and `closures` are refused there
  whatever their values, and `null` is refused for them anywhere.
- A passage may end at the minute that a place shuts or a closure starts, and may begin at the minute
  that it opens or a closure ends. Hours that touch or overlap count as one opening.
- A move between two moorings side by side takes no time, but is still made in the crew's day or at
  the minute that it ends.
- Each reach, lock and bridge takes at least a minute. A lock or a bridge with
  `"hours": []` never opens.
- The days in `"sat 22:00-02:00"` are those on which the opening starts.
- A stop is a night's rest if the crew's next day starts during it or as it ends.
- Passing a bridge counts as sailing, and a night's rest as waiting. A voyage starts when the barge
  casts off, so time where it starts isn't a stop and isn't counted.
- Of the voyages with the earliest arrival, the one shown leaves each mooring as soon as any of them
  does. The one for the latest departure does the same after its start.
- A minute is in a leg's window if the crew can leave then and reach the end of that leg's stretch,
  however long after the listed days. The later legs count toward its limit. The limits of the
  mooring that it's leaving only count on the first listed leg, for the stay from `--ready`.
- In the library, the barge is ready at the start of the period that windows are asked for.
- An unbroken run of safe departures is one window.
- A window's first and last minutes are both safe departures. `windows` exits with 0 even if a leg
  has none.
- With no voyage, `plan` looks at the first stretch that the barge can't get through, however soon it
  gets there. If lifting that stretch's limits would get it through, it says "mooring limits", and
  names the stretch's ends and each limited mooring on it. The limits of the mooring where the barge
  starts are among those of the first stretch.
- Otherwise it names the first leg that the barge can't sail with those limits lifted. If the leg
  could be sailed without its closures, it says "closed until further notice" and names each place on
  the leg that's closed for good, with the time. A reach without a name is "a reach".
- A place is closed for good from the earliest `from` of its closures that have no `until`, even if
  a dated closure runs up to that. `"until": null` is refused.
- An unknown field in a route is refused, and so is an answer that runs past the year 9999.
