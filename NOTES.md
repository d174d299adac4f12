# Notes

## Open questions
1. **When is the crew's day over?** SPEC.md gives a daily limit and an overnight rest, but no hours
   for either. A limit that started again at midnight would let a crew sail two days' worth in one
   go. So the crew's day runs from 06:00 to 22:00 unless the skipper gives other hours, the barge is
   moored outside them, and the limit applies to each such day.
2. **What counts toward the limit?** Sailing and locking do, since the crew works through both.
   Waiting at a mooring doesn't.
3. **May a lock passage span a break in the lock's hours?** Read to the letter, it only has to start
   and end within them. Here the lock has to be open throughout, or the barge would be shut in it.

## Rules that must always hold
1. I only ever wait or spend the night at a mooring that's long enough for my barge.
2. I'm never at a lock or a bridge outside its hours, or anywhere that's closed.
3. My crew never works more than its limit in a day, and never during its night.
4. Sailing, locking and waiting add up to the whole voyage.
5. No safe voyage arrives sooner, and I'm only told that there's no voyage if there is none.
6. If I leave at the latest departure I arrive at the same time, and if I leave any later I don't.
7. Every minute of a departure window takes me safely to the next mooring, and no such minute is
   left out.
