# Notes

## Open questions about the spec
- **Which comes first, when an arrival and a step down fall on the same tick?** We say the arrival,
  and count that as part of "the caller acts on time". With whole ticks, no rounding keeps the bound
  in the other order. If holding costs 100 a tick and a restart costs 150, then stepping down at
  tick 0, 1 or 2 just ahead of an arrival costs 150, 250 or 350, where the planner pays 0, 100 or
  150. But a punctual caller on a real clock does meet that order, when work comes later in the tick
  that its timer fired in. The bound holds in either order if no threshold has to be rounded. So the
  alternative is to refuse all other prices, which would turn away most real ones.
- **Does a spell that never ends count?** We say no. A planner who knew that nobody would ever come
  would sleep at once and never restart, and no policy can stay within twice that. Costs cover the
  idle spells that an arrival has ended, so a resource that's retired for good never shows what its
  last spell cost. The alternative is to report that spell's holding cost so far, outside the bound.

## Rules that must always hold
1. If I act on time, I never pay more than twice what a planner who knew every arrival would.
2. I'm told to occupy the level that would be cheapest if the idle spell ended with this tick, so a
   level that's never cheapest is never used.
3. While my resource is idle it only sleeps more deeply, and while it's in use it stays ready.
4. If I wait until I'm told to ask again, I miss no step, and I'm not woken for nothing. I'm never
   told to ask at a time that has passed.
5. The costs that I'm shown are exactly what I paid for the spells that have ended, however large
   the numbers are.

## Other rules
- Since a tie goes to the level that's cheaper to restart, a threshold that's a whole tick isn't
  moved. A level that only ever ties is used just if it wins one of those ties.
- A level that's cheapest only between two ticks goes unused.
- `release` never steps down. If a step is due at once or is overdue, it says to ask again at the
  same time.
- `release` on an idle resource doesn't start the spell again. `arrive` on one that's in use costs
  nothing.
- A caller who asks late goes straight to the level that's due.
- Time in use isn't in the costs, since the planner pays the same for it.
- A step that would fall after the largest Int is reported as no step.
