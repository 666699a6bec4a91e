# Notes

## Open questions about the spec
- **In rule 6, does a forecast that was replaced or withdrawn still count as expected?** We say yes,
  since a step that it caused can't be taken back. The ticket's radio is released at 0 with work
  expected at 100, and steps at 2. If that forecast is then withdrawn and work comes at 3, it pays
  54, where it would pay 30 without forecasts. The alternative is to wake it, which rule 3 forbids.

## Rules that must always hold
1. If I act on time, I never pay more than twice what a planner who knew every arrival would,
   however wrong the forecasts are. Acting on time includes reporting an arrival before a step in
   the same tick. Each late tick and each early step adds at most the ready level's holding cost.
2. I'm told to occupy the deepest of these: the level that I'm in, the level that would be cheapest
   if the idle spell ended with this tick, and any affordable level among the policy's steps that's
   no deeper than the goal. So a level that's never cheapest is never used.
   - The *goal* is the planner's level for a spell that lasts from its start to the expected time.
   - A level is *affordable* if, after moving there, the bound in rule 1 would hold over all my
     spells, both if work came later in this tick and if it came at the next.
3. While my resource is idle it only sleeps more deeply, and while it's in use it stays ready.
4. If I wait until I'm told to ask again, I miss no step, and I'm not woken for nothing. I'm never
   told to ask at a time that has passed.
5. The costs that I'm shown are exactly what I paid for the spells that have ended, however large
   the numbers are. They cover no other spell.
6. If I act on time and work never comes before it's expected, I never pay more than I would without
   forecasts.

## Other rules
- Prices whose thresholds need rounding are accepted.
- Since a tie goes to the level that's cheaper to restart, a threshold that's a whole tick isn't
  moved. A level that only ever ties is used just if it wins one of those ties.
- A level that's cheapest only between two ticks goes unused.
- `release` and `forecast` never step down. If a step is due at once or is overdue, they say to ask
  again at the same time.
- `release` on an idle resource doesn't start the spell again, or end its forecast. `arrive` on one
  that's in use costs nothing, and isn't a spell to learn from.
- A caller who asks late goes straight to the level that's due.
- A forecast that's made in use asks for nothing if its time has come by the release. It still takes
  the place of what was learned.
- If a forecast changes what's due during a tick, whether that tick is late goes by the last
  forecast in it.
- Time in use isn't in the costs, since the planner pays the same for it.
- A step that would fall after the largest Int is reported as no step.
