# Notes

## Open questions about the spec
None.

## Rules that must always hold
README.md explains the terms.

1. If I act on time, I never pay more than twice what a planner who knew every arrival would,
   however wrong the forecasts are, and whatever the linger time is. Acting on time includes
   reporting an arrival before a step in the same tick. However I call it, I pay at most that plus
   the slip allowance, which is 0 if I act on time.
   - A late tick adds the holding cost of the level that it was spent in.
   - An early step adds the ready level's holding cost, or the restart that was paid if that's less.
   - Lingering is no slip.
2. I'm told to occupy the deepest of these: the level that I'm in, the level that would be cheapest
   if the idle spell ended with this tick, and, once the linger time is over, any affordable level
   among the policy's steps that's no deeper than the goal. So lingering never delays one of the
   policy's own steps, and a level that's never cheapest is never used.
   - The linger time counts from the start of the spell. A second release or a new forecast doesn't
     start it again.
   - The goal is the planner's level for a spell that lasts from its start to the expected time.
   - A level is affordable if, after moving there, the bound in rule 1 would hold over all my
     spells, both if work came later in this tick and if it came at the next. The current spell's
     late ticks count toward the allowance.
3. While my resource is idle it only sleeps more deeply, and while it's in use it stays ready. Once
   I've reported an arrival, whatever time I gave, I'm told to stay ready until I release it.
4. If I wait until I'm told to ask again, I miss no step, and I'm not woken for nothing. I'm never
   told to ask at a time that has passed.
5. The costs that I'm shown are exactly what I paid for the spells that have ended, however large
   the numbers are. They cover no other spell.
6. If I act on time and work never comes before it's expected, I never pay more than I would without
   forecasts. A time that was expected during a spell still counts as expected, even if that
   forecast was then replaced or withdrawn.
7. A spell that's shorter than the linger time never changes what's been learned, or ends a forecast
   of mine whose time is still to come.

## Other rules
- Since a tie goes to the level that's cheaper to restart, a threshold that's a whole tick isn't
  moved. A level that only ever ties is used just if it wins one of those ties.
- A level that's cheapest only between two ticks goes unused.
- If a step is due at once or is overdue, `release` and `forecast` say to ask again at the same time.
- `release` on an idle resource doesn't start the spell again, or end its forecast. `arrive` on one
  that's in use costs nothing, and isn't a spell to learn from.
- A caller who asks late goes straight to the level that's due.
- A forecast that's made in use, or kept after a straggler, asks for nothing if its time has come by
  the release. It still takes the place of what was learned.
- If a forecast changes what's due during a tick, whether that tick is late goes by the last
  forecast in it.
- Time in use isn't in the costs, since the planner pays the same for it.
