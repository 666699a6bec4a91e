# Reviews

## 2027-01-06, at a713c5c: no bug found
Levels are written (holding, restart). The radio has (10, 0), (4, 30) and (0, 130).

### What I tried
- 720,000 random calls from a separate program that adds the package, against a model in exact
  integers that follows the tickets and NOTES.md. Every answer, refusal and cost agreed. They had
  ties, repeated and unsorted levels, levels built from known thresholds, and prices, times and
  linger times up to the largest Int. There were early, late and repeated calls, times that went
  backward, learning, and forecasts that were wrong, replaced or withdrawn.
- A quarter of those calls had no linger time, and the version from before lingering gave the same
  answers to them. `stet profile` couldn't tell the two versions' times apart, with forecasts.
- The README's examples, as a user would import them, the demo, and a release. All work.
- A thousand levels take 7 ms to set up and 13 µs a call, about as the README says. Setting up is
  quadratic, as it also says: 30,000 levels that are all used take 6 s.

### For the owner to decide
These all follow the README, but could hurt a user. The worst is first.

1. **A little lateness lets wrong forecasts waste a lot.** A late tick adds the *ready* level's
   holding cost to the bound, however little it really cost, and forecasts then spend the
   difference. Take (1000, 0), (1, 10000) and (0, 100000), and one spell of 100,000 ticks without a
   forecast. Then come ten spells of one tick, each forecast to last 100,000, with the caller on
   time for all ten. The planner pays 110,000, and a caller who was always on time pays 218,991. One
   who took the first spell's second step 1,000 ticks late paid only 1,000 more for that spell, but
   pays **1,200,990** in all, or 11 times the planner. That's what the forecasts ticket asks for.
   Should a late tick earn only what it cost?
2. **A linger time is cut short at the policy's first threshold, without warning.** The ticket says
   that the resource stays ready for all of it. A radio with a linger time of 8 that's released at 0
   is told to step at 5, so a straggler at 6 finds it at level 1 and the spell costs 84, not 60.
   With (100, 0), (10, 50) and (0, 5000), the first threshold is 0, so no linger time keeps it ready
   for even one tick. NOTES.md has this as its open question, with the alternatives.
3. **A step that's followed by work in the same tick can cost any multiple of the planner's bill.**
   With (1000, 0) and (0, 1), a hundred rounds of `release(t)`, `advise(t)` and `arrive(t)` cost 100
   to the planner's 0. A caller on a real clock can't always avoid that order.
4. **A negative time panics, though a time that goes backward is only refused.** So does a negative
   expected time, as in `forecast(1, -5)`, though any other past time just withdraws the forecast.

## 2027-01-06, at aad0dc0: no bug found
The code is the same as in the review above, whose four items still stand. This one looked at the
package inside a larger program, and over long runs of traffic.

### What I tried
- 20,000 random policies with 200 calls each, changing one thing that shouldn't matter. I moved the
  clock to near the largest Int, multiplied every price by 4 × 10^16, shuffled the levels and added
  useless ones, and made each call twice, with a `release` in every idle tick. The advice, slips and
  costs all matched.
- With those policies, a caller who asks in every tick pays just what one with a timer does. One who
  keeps the state and uses `policy.advise` pays what a resource without forecasts reports.
- A wrapper built for Python, JavaScript and WebAssembly. All three gave the same digest of the
  advice and costs over 200,000 calls, with prices and times up to the largest Int.
- Tampering from another package. Changing a resource's clock, costs, levels or steps doesn't
  compile, nor does copying a resource or a policy with a field replaced. A negative price in a
  caller's JSON is refused as it's read.
- The demo's container with 10,000 forecast jobs, 15 minutes apart, and a straggler after three in
  ten. It costs 1.30 times the planner's, or 1.02 with a linger time of 3, much as the ticket says.
- Fleets. A million resources of four levels take 370 MB, and 0.7 s for five spells each. Each has
  its own copy of the policy, so 10,000 with a thousand levels take 310 MB.
- Two tasks that share a resource on a real clock, and a restart. See items 1 and 3.

### For the owner to decide
These all follow the README and the tickets, but could hurt a user. The worst is first.

1. **After a refused arrival, a busy resource is told to power off.** The radio is released at 0.
   One task reads the time 4 as work comes, and waits briefly. Meanwhile the timer's task calls
   `advise(5)`, so `arrive(4)` is refused and the spell goes on. If the caller logs that and does
   the work, `advise(25)` says level 2, and the arrival is never in the costs. Passing
   `max(now, resource.clock)` avoids it, but the README doesn't mention `clock`. Should it show
   that, or should an arrival with an old time count as arriving now?
2. **Regular stragglers undo learning and forecasts, even with a linger time.** Give a radio that
   lingers for 3 a hundred packets, 100 ticks apart, each with a straggler 2 ticks later. The
   planner pays 15,000.
   - A learning radio pays **28,000**, just what a plain one does, since a straggler's spell is
     always among the last three. With a straggler after three jobs in ten, the container above
     pays 1.68 times the planner's if it learns, against 1.02 with forecasts.
   - One that's told each packet's time, once, also pays 28,000, since the straggler ends the
     forecast. Telling it again after each straggler brings that to 18,048. The README's example
     stops just before that call would be needed.

   The README offers lingering for stragglers "whether it learns or not", and warns of neither.
   Should a spell that ends within the linger time be left out of learning, and keep its forecast?
3. **A resource can't be saved, so a restart loses its savings and what it learned.** It can't be
   written as JSON, or made from saved costs. A hundred spells of 100 ticks cost a learning radio
   13,498, but 26,000 if it's made anew for each, as on a device whose deepest sleep loses its
   memory. With right forecasts it's 13,108 against 21,800. The bound still holds.
