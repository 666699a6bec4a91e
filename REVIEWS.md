# Reviews

## 2027-01-06, at a713c5c: no bug found
Levels are written (holding, restart). The radio has (10, 0), (4, 30) and (0, 130).

### What I tried
- 720,000 random calls from a separate program that adds the package, against a model in exact
  integers that follows the tickets and NOTES.md. Every answer, refusal and cost agreed. They had
  ties, repeated and unsorted levels, levels built from known thresholds, and prices, times and
  linger times up to the largest Int. There were early, late and repeated calls, times that went
  backward, learning, and forecasts that were wrong, replaced or withdrawn.
- A quarter of those calls had no linger time, and the version from before lingering gave the same
  answers to them. `stet profile` couldn't tell the two versions' times apart, with forecasts.
- The README's examples, as a user would import them, the demo, and a release. All work.
- A thousand levels take 7 ms to set up and 13 µs a call, about as the README says. Setting up is
  quadratic, as it also says: 30,000 levels that are all used take 6 s.

### For the owner to decide
These all follow the README, but could hurt a user. The worst is first.

1. **A little lateness lets wrong forecasts waste a lot.** A late tick adds the *ready* level's
   holding cost to the bound, however little it really cost, and forecasts then spend the
   difference. Take (1000, 0), (1, 10000) and (0, 100000), and one spell of 100,000 ticks without a
   forecast. Then come ten spells of one tick, each forecast to last 100,000, with the caller on
   time for all ten. The planner pays 110,000, and a caller who was always on time pays 218,991. One
   who took the first spell's second step 1,000 ticks late paid only 1,000 more for that spell, but
   pays **1,200,990** in all, or 11 times the planner. That's what the forecasts ticket asks for.
   Should a late tick earn only what it cost?
2. **A linger time is cut short at the policy's first threshold, without warning.** The ticket says
   that the resource stays ready for all of it. A radio with a linger time of 8 that's released at 0
   is told to step at 5, so a straggler at 6 finds it at level 1 and the spell costs 84, not 60.
   With (100, 0), (10, 50) and (0, 5000), the first threshold is 0, so no linger time keeps it ready
   for even one tick. NOTES.md has this as its open question, with the alternatives.
3. **A step that's followed by work in the same tick can cost any multiple of the planner's bill.**
   With (1000, 0) and (0, 1), a hundred rounds of `release(t)`, `advise(t)` and `arrive(t)` cost 100
   to the planner's 0. A caller on a real clock can't always avoid that order.
4. **A negative time panics, though a time that goes backward is only refused.** So does a negative
   expected time, as in `forecast(1, -5)`, though any other past time just withdraws the forecast.
