# doze
How long should something costly stay ready when nobody is using it? Staying ready costs something
all the time, but going to sleep means paying for a restart when work comes. You describe the levels
that it can sleep in, and doze tells you which one to occupy and when to ask again. A device could
use it to power down a radio, or a hosting service to retire warm containers.

Whenever the work comes, you pay at most twice as much as the *planner*, an imaginary caller who
knows of every arrival in advance. This guarantee is called *the bound*.

## Getting started
Add the package to your program with `stet add DIR local/doze`, where DIR is this folder.

Time is counted in whole *ticks*. Each *level* has a `holding` cost for every tick that's spent in
it, and a `restart` cost for getting back to ready. A *spell* is the idle time from when you release
the resource until work next arrives. This program takes a radio through three spells:

```stet
import local/doze { Advice, Level, Policy, Resource, Ticks }

fn radio_policy() -> Policy {
  Policy.new([
    Level { holding: 10, restart: 0 },   // 0: listening
    Level { holding: 4, restart: 30 },   // 1: standby
    Level { holding: 0, restart: 130 },  // 2: off
  ])
}

// A real caller would sleep until work comes or it's time to ask again, whichever is first.
fn idle_until(edit radio: Resource, start: Ticks, arrival: Ticks) {
  var advice: Advice = radio.release(start)
  while advice.ask_again_at is some(now) and now < arrival {
    advice = radio.advise(now)
    Console.print("{now}: go to level {advice.level}")
  }

  level = radio.arrive(arrival)
  Console.print("{arrival}: work finds it at level {level}")
}

fn main() {
  var radio = Resource.new(radio_policy())
  idle_until(edit radio, 0, 3)
  idle_until(edit radio, 10, 30)
  idle_until(edit radio, 100, 200)
  Console.print("Paid {radio.costs.total()}, and the planner {radio.costs.planner}.")
}
```
```text
3: work finds it at level 0
15: go to level 1
30: work finds it at level 1
105: go to level 1
125: go to level 2
200: work finds it at level 2
Paid 430, and the planner 270.
```
The demo does the same for a container whose requests may overlap. To see it, run
`stet run demo/main.stet` in this folder.

### Describing the levels
A level is named by its position in your list. The first is the ready level, which has to restart
for free, and the others can be in any order. You choose the units of time and cost, and each number
can be any Int from 0 up, so choose a unit of cost that's small enough to make `holding` whole.

A *policy* follows the *usual rule*, which spends each idle tick in the level that would be cheapest
if the spell ended with that tick. A move to a deeper level is a *step*, and the idle time at which
it's due is its *threshold*. That's the difference between two levels' restart costs over the
difference between their holding costs, rounded down. You can read them in `policy.steps`.

### Following a resource
A new resource is ready and in use. The package reads no clock, so you pass the time to each call.
For ticks of a millisecond, pass `(Clock.monotonic() - started).ms()`.

- Call `release(now)` when all the work is done. If jobs overlap, call it only after the last one.
- Call `advise(now)` at the latest answer's `ask_again_at`, and put the resource in the level that
  it gives. No other call takes a step. Asking sooner does no harm.
- Call `arrive(now)` when there's work. It returns the level to restart from.

You can read `level()` and `idle_since()` at any time. `costs` has the `holding` and `restart` costs
of the spells that have ended, their `total()`, and what the `planner` would have paid.

If you'd rather keep the state yourself, `policy.advise(idle_for)` applies the usual rule alone, and
counts its `ask_again_at` from the start of the spell. It takes a step that's due even when
`idle_for` is 0, so see to any work first.

### Acting on time
The bound assumes that stepping down is free, that any waiting is priced into `restart`, and that
you *act on time*. That means calling `advise` at `ask_again_at`, unless work arrives in that same
tick, when you call `arrive` instead. A failure to do so is a *slip*, and each slip raises the bound
by adding to `costs.slip_allowance`. There are two kinds:
- A *late tick* is one that ends with a step still due. It's counted in `costs.late_ticks`, and adds
  the holding cost of the level that it was spent in.
- An *early step* is one that's followed by work in the same tick, and has left the resource deeper
  than the planner would be. It's counted in `costs.early_steps`, and adds the ready level's holding
  cost, or the restart that was paid if that's less.

On a real clock you can't always avoid an early step, since a timer fires as its tick begins. That
matters little if a tick of staying ready costs far less than any restart. If it costs more, you can
pay many times what the planner does, so use shorter ticks.

### Times that go backward
A timer can get in between your reading the time and your call. `resource.clock` is the latest time
that the resource has accepted, and an arrival with an earlier one counts as coming at `clock`. So
`arrive` never fails, though its signature lets you catch a failure.

Given an earlier time, the other calls fail with `TimeWentBackward`. **A refused release leaves the
resource in use,** and it won't sleep until you release it again. If no more work has come, you can
write `radio.release(now) catch refusal { radio.release(refusal.latest) }`. Or you can pass
`max(now, radio.clock)`, which is never refused.

## Sleeping sooner
### Forecasts
If work comes on a schedule, the usual rule waits out every threshold each time, and you pay double
forever. A *forecast* tells the resource when work is next expected, so that it can step sooner:

```stet
test "a forecast lets the radio power down sooner" {
  var radio = Resource.new(radio_policy())
  _ = radio.release(0)
  expect radio.forecast(0, 100) == Advice { level: 0, ask_again_at: 2 }  // It would have been 5.
  expect radio.advise(2) == Advice { level: 1, ask_again_at: 19 }
  expect radio.advise(19) == Advice { level: 2, ask_again_at: none }
  _ = radio.arrive(100)
  expect radio.costs.total() == 218  // It would have been 260.
}
```
Call `forecast(now, expected_at)` during a spell, or during use for the coming spell. Its answer
replaces any earlier time to ask again, so set your timer anew. A forecast lasts until you give
another or work arrives, even during use. One that isn't after `now` asks for nothing, and so
withdraws the old one. A forecast never delays a step or undoes one, and if the work doesn't come,
the usual steps follow.

The resource heads for its *goal*, which is the planner's level for a spell that ends at the
expected time. It takes each step once that's *affordable*, meaning that the bound would hold over
all its spells, whether work came later in that tick or at the next. So its *savings*, the amount by
which earlier spells came in under the bound, let it step sooner.

If work comes before it's expected, you may pay for a restart that you didn't need. Work at 3 would
have cost the radio above 54, and only 30 without the forecast. The bound is on the total, so one
wrong forecast can spend all the savings.

### Learning
If you don't know the schedule, make the resource with `Resource.learning(policy)`. Once three
spells have ended, it expects each new one to last as long as the shortest of the last three,
counting spells of no length. Spells of 100 ticks cost a learning radio 260, 260, 260, 218, 150 and
then the planner's 130. A forecast from you takes the place of learning for its spell, even if it
asks for nothing.

A resource can't be saved, so a restart of your program loses its savings and what it learned. The
bound holds for each new one.

### Lingering
Work is often followed closely by a little more, such as a retry or an acknowledgement, and a
resource that turns off at once pays a whole restart for it. So you can give either kind a *linger
time*, as in `Resource.new(policy, linger: 3)`. For that many ticks from the start of each spell,
neither forecasts nor learning move it. The default is 0.

**Lingering never delays one of the policy's own steps,** since that could break the bound. With a
linger time of 8, the radio still goes to standby at 5, and a forecast can turn it off from 8 on.
The ticks are charged like any others, are no slip, and count as part of the spell.

Work that arrives before the linger time is over is a *straggler*. Its spell is in the costs, but
learning leaves it out. Unlike other arrivals, it also keeps your latest forecast, if that time is
still to come. A learned time isn't carried over.

## What's proved
These hold for any levels, prices, times, forecasts and linger time. A resource is *without
forecasts* if it doesn't learn, and has never been given one.

**The bound**
- However a resource is called, you pay at most twice what the planner does, plus the slip
  allowance. Over any sequence of arrivals, that allowance is 0 if you act on time.
- Without forecasts, if no threshold had to be rounded, a caller who's never late pays at most twice
  what the planner does, even with early steps.
- If you act on time, and work doesn't come before it's expected, a spell costs no more than it
  would without forecasts. Every time that was expected from the release on counts, even if it was
  learned, or was later replaced or withdrawn.
- If you act on time, a spell that's no longer than the linger time costs just what it would without
  forecasts, however wrong they are.
- The planner picks the best level for each spell. No plan that changes level during a spell is
  cheaper, even if stepping up costs only the difference between two restart costs.

**The advice**
- Without forecasts, `advise` gives an idle resource the usual rule's level. A tie goes to the level
  that's cheaper to restart, and then to the one that's listed first.
- With them, it gives the deepest of the level that the resource is in, the usual rule's level and,
  once the linger time is over, any affordable step's level that's no deeper than the goal.
- A resource stays ready until its linger time is over or the policy's first step is due.
- An idle resource only ever moves to a level that's cheaper to hold, and only `advise` moves it.
- Once you've reported an arrival, whatever time you gave, every answer is to stay ready until a
  release is accepted.
- `ask_again_at` is the first tick from now on in which asking would move the resource. It's none if
  the resource is in use, or if no such tick fits in an Int. So it's never in the past, you miss no
  step by waiting for it, and you aren't woken for nothing.
- A forecast sets the expected time, and `release` and `advise` keep it. It outlives an arrival just
  if that's a straggler, and its time is still to come.
- A straggler's spell never changes what's been learned.

**The costs**
- Each idle tick and each restart is charged once, at the level that was occupied, and `total()` is
  the sum of the two. `planner`, `spells` and `idle_ticks` are exact.
- `late_ticks`, `early_steps` and `slip_allowance` are exact too, taking it that the planner stays
  ready in a spell of no length. The allowance is never more than you paid.
- Without forecasts, the late ticks are just those in a level that wasn't the cheapest.

**Refusals and panics**
- A list of levels is refused just if it's empty, or its first level doesn't restart for free.
  `release`, `forecast` and `advise` are refused just if their time goes backward. Each refusal
  gives the right reason, and changes nothing.
- An arrival is never refused. One with an old time is charged as coming at the latest time.
- No call panics or hangs, and no cost overflows, in a run of up to 2^48 calls in any order. After
  2^56 spells, `arrive` would overflow its counts.

## What isn't proved
- The proofs take it that you put the resource in the level that you're told, and report each
  release and arrival when it happens. They count whole ticks, and the bound leaves out a spell
  that's still going on.
- A negative time or price panics where you pass it in, and isn't a refusal that you can catch.
  `Ticks.of(n)` and `Price.of(n)` return none for one.
- The length that learning expects is only tested, and so is that a resource from `Resource.new`
  never learns. The proved rules hold whatever length is expected.
- The wording of refusals, and the demo, are only tested.
- Running times are only measured. `Policy.new` takes time in proportion to the levels times the
  steps, which is about 5 ms for a thousand of each. The other calls are binary searches, and take
  about 12 µs with a forecast, a thousand levels and the largest prices and times.

## Working on the package
doze.stet lists the public types. A resource's calls are in resource.stet, with a claim for each
promise, and promises.stet defines their terms. The promises that span several calls are in
proved.stet, and what's in proofs/ only supports them. Run `stet prove` to prove them all.

Run `stet test` for the tests, which are filed by subject. Those in meter.tests and model.tests
compare the advice and the costs with slow models that go tick by tick, for small prices and any
order of calls. The first has no forecasts, and the second has forecasts, learning and lingering.
