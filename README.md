# doze
How long should something costly stay ready when nobody is using it? Describe its sleep levels, and
doze says which one to occupy and when to ask again. Whatever the arrivals are, holding and
restarting cost at most twice what they'd cost a planner who knew them all. Use it to power down a
radio, or to retire warm containers. If the next arrival can be foreseen, it sleeps sooner, and the
bound still holds when the forecast is wrong.

Add it with `stet add DIR local/doze`, where DIR is this folder.

```stet
import local/doze { Advice, Level, Policy, Resource }

test "a radio powers down between packets" {
  policy = Policy.new([
    Level { holding: 10, restart: 0 },  // 0: listening. The first level is the ready one.
    Level { holding: 4, restart: 30 },  // 1: standby
    Level { holding: 0, restart: 130 },  // 2: off
  ])

  var radio = Resource.new(policy)
  expect radio.release(100) == Advice { level: 0, ask_again_at: 105 }
  expect radio.advise(105) == Advice { level: 1, ask_again_at: 125 }
  expect radio.advise(125) == Advice { level: 2, ask_again_at: none }
  expect radio.arrive(200) == 2  // The level to restart from.
  expect radio.costs.total() == 260 and radio.costs.planner == 130
}
```
demo/main.stet is a whole program, with the loop that a caller needs.

## Using it
Time is in whole *ticks* and costs are whole numbers. You choose both units, and each number can be
any Int from 0 up. `holding` is the cost of one tick, so choose a cost unit that's small enough to
make it whole. The package reads no clock. For ticks of a millisecond, pass it
`(Clock.monotonic() - started).ms()`.

| Call | What it does |
|-|-|
| `Policy.new(levels)` | Derives the thresholds, which are in `policy.steps`. It fails unless there's a first level that restarts for free. The others can be in any order. |
| `policy.advise(idle_for)` | Gives the advice for a resource that has been idle that long, if you'd rather keep the state yourself. It knows nothing of forecasts or lingering. Its `ask_again_at` is counted from the start of the spell too. It takes a step that's due at once, even when `idle_for` is 0, so see to any work first. |
| `Resource.new(policy, linger)` | Follows one resource, which starts out ready and in use. Its `linger` time is 0 if you leave it out. |
| `Resource.learning(policy, linger)` | The same, for a resource that makes forecasts of its own. |
| `resource.release(now)` | Says that all the work is done, and returns when to ask. Arrivals aren't counted, so if jobs overlap, call it only after the last one. |
| `resource.forecast(now, expected_at)` | Says when work is next expected, and returns when to ask. Like `release`, it never steps down. |
| `resource.advise(now)` | Returns the level to occupy and when to ask again. Asking early does no harm. |
| `resource.arrive(now)` | Says that there's work, and returns the level to restart from. It's never refused. |
| `resource.costs` | Has the `holding` and `restart` costs of the idle spells that have ended, their `total()`, what the `planner` would have paid, and the `slip_allowance`. A spell adds nothing to them until `arrive` ends it, however long it lasts. |

A level is named by its position in your list. `Policy.new` takes time in proportion to the levels
times the steps, which is about 5 ms for a thousand of each. The other calls are binary searches.
With a forecast they search the ticks too, which takes about 12 µs for a thousand levels, at the
largest prices and times.

A resource can't be saved, so a restart of your program loses its savings and what it learned (see
Forecasts). The bound holds for each new one.

## Forecasts
A resource whose work comes on a schedule would wait out every threshold each time, and pay double
forever. If you know when work is next expected, say so:

```stet
fn radio_policy() -> Policy {
  Policy.new([
    Level { holding: 10, restart: 0 },
    Level { holding: 4, restart: 30 },
    Level { holding: 0, restart: 130 },
  ])
}

test "a forecast lets the radio power down sooner" {
  var radio = Resource.new(radio_policy())
  _ = radio.release(0)
  expect radio.forecast(0, 100) == Advice { level: 0, ask_again_at: 2 }  // It would have been 5.
  expect radio.advise(2) == Advice { level: 1, ask_again_at: 19 }
  expect radio.advise(19) == Advice { level: 2, ask_again_at: none }
  _ = radio.arrive(100)
  expect radio.costs.total() == 218  // It would have been 260.
}
```
- Give a forecast while the resource is idle, or while it's in use, for the coming spell. Its answer
  replaces any earlier time to ask again, so set your timer anew.
- It lasts until the next arrival, even one during use, or until you give another. Only a straggler
  leaves it standing (see Lingering). One that isn't after `now` asks for nothing, and so withdraws
  the old one.
- The *goal* is the planner's level for the whole spell, from its start to the expected time. The
  resource moves toward it as soon as a step is *affordable*: the bound would hold over all its
  spells, whether work came later in that tick or at the next one. So what one spell saves lets the
  next one step sooner.
- A forecast never delays a step or wakes the resource. If the work doesn't come, the usual steps
  follow.

### Learning
If you don't know the schedule, let the resource learn it. Once three spells have ended, it expects
each new one to last as long as the shortest of the last three, counting spells of no length. With a
linger time, it leaves out stragglers' spells (see Lingering). A forecast from you takes the place
of learning for its spell, even one that asks for nothing.

```stet
test "a radio learns that packets come every 100 ticks" {
  var radio = Resource.learning(radio_policy()), totals = List<i128>()
  for packet in [100, 200, 300, 400, 500, 600] {
    var advice = radio.release(packet - 100)
    while advice.ask_again_at is some(now) and now < packet { advice = radio.advise(now) }
    _ = radio.arrive(packet)
    totals.push(radio.costs.total())
  }

  // The spells cost 260, 260, 260, 218, 150 and 130, which is what the planner pays.
  expect totals == [260, 520, 780, 998, 1148, 1278]
}
```

### What a wrong forecast can cost
If you act on time, and work never comes before it's expected, you pay no more than you would
without forecasts. If it comes sooner, you may pay for a restart that you didn't need:

```stet
test "a wrong forecast costs more than none" {
  var radio = Resource.new(radio_policy())
  _ = radio.release(0)
  _ = radio.forecast(0, 100)
  _ = radio.advise(2)
  _ = radio.arrive(3)
  expect radio.costs.total() == 54 and radio.costs.planner == 30  // It would have been 30.
}
```
Withdrawing a forecast doesn't undo a step that it has caused. And the bound is on the total, so one
wrong forecast can spend what earlier spells saved. After those six spells, the learning radio turns
off at once, and a spell of one tick would cost it 130 to the planner's 10. The total is still at
most twice the planner's.

### Lingering
Work often has a *straggler*, such as a retry, or an acknowledgement just after a packet. A resource
that turns off at once pays a whole restart for each. Give it a *linger time* when you make it,
whether it learns or not, and it stays ready for that many ticks at the start of each idle spell:

```stet
test "a straggler finds a lingering radio ready" {
  var radio = Resource.new(radio_policy(), linger: 3)
  for packet in [100, 200, 300] {
    _ = radio.release(packet - 100)
    var advice = radio.forecast(packet - 100, packet)
    while advice.ask_again_at is some(now) and now < packet { advice = radio.advise(now) }
    _ = radio.arrive(packet)
  }

  expect radio.costs.total() == 584  // It would have been 498.

  _ = radio.release(300)
  expect radio.forecast(300, 400) == Advice { level: 0, ask_again_at: 303 }  // It would be 300.
  expect radio.arrive(302) == 0  // The straggler would have found it off, and paid 130.
  expect radio.costs.total() == 584 + 20
  expect radio.release(302).ask_again_at == 305  // Work is still expected at 400.
}
```
- A spell that's shorter than the linger time is a *straggler's spell*. It's charged and counted in
  the costs like any other, but learning leaves it out.
- If your latest forecast for that spell expects work after the straggler's arrival, it's kept, as
  if you'd given it again just after that arrival. A learned time isn't carried over.
- A second release or a new forecast in the same spell doesn't start the time again.
- Once it's over, the advice goes by what has really been paid, so it may go straight to a deep
  level. If nothing is due then, you aren't asked to call.
- Lingering is charged at the ready level's holding cost, and is no slip. The planner's cost, the
  goal and the lengths that are learned go by the whole spell.
- **It never delays one of the policy's own steps,** since that could break the bound. With a linger
  time of 8, the radio still goes to standby at 5, and a forecast can turn it off from 8 on. So a
  linger time changes nothing for a resource without forecasts.

## Times that go backward
A timer can get in between your reading the time and your call. `resource.clock` is the latest time
that the resource has accepted, and an arrival with an earlier one counts, in every way, as coming
at `clock`. So `arrive` never fails, though its signature still lets you catch a failure.

Given an earlier time, `release`, `forecast` and `advise` fail with `TimeWentBackward`, and change
nothing. **So a refused release leaves the resource in use,** and it won't sleep until you release
it again. If no more work has come meanwhile, do that at the latest time:

```stet
test "a refused release is made again at the latest time" {
  var radio = Resource.new(radio_policy())
  _ = radio.release(0)
  _ = radio.advise(5)
  expect radio.arrive(4) == 1  // It counts as coming at 5.

  advice = radio.release(4) catch refusal { radio.release(refusal.latest) }
  expect advice == Advice { level: 0, ask_again_at: 10 }
}
```
Or pass `max(now, resource.clock)`, which is never refused.

## The bound
The *usual rule* spends each idle tick in the level that would be cheapest if the spell ended with
that tick. So the threshold between two levels is the difference in their restart costs over the
difference in their holding costs, rounded down.

The bound assumes that stepping down is free, that any waiting is priced into `restart`, and that
you **act on time**:
- Call `advise` at `ask_again_at`. Each tick of delay is counted in `costs.late_ticks`.
- If work arrives in that same tick, call `arrive` instead. If the resource had already stepped in
  that tick, and is deeper than the planner's level, it's counted in `costs.early_steps`.

With those slips, the bound is twice the planner's cost plus `costs.slip_allowance`. No slip adds
more to that than you paid for it:
- A late tick adds the holding cost of the level that it was spent in.
- An early step adds the ready level's holding cost, or the restart that was paid if that's less.

What's affordable goes by this bound, with the current spell's late ticks included. A wrong forecast
is no slip in itself.

On a real clock you can't always avoid an early step, since a timer fires as its tick begins and
work may come later in that tick. That matters little if a tick of staying ready costs far less than
any restart. If it costs more, you can pay many times what the planner does, so use shorter ticks.
Early steps alone can't take you past double if the resource uses no forecasts, and no threshold in
`policy.steps` had to be rounded, as in the first example.

## What's proved
These hold for any levels, prices, times, forecasts and linger time. A resource is *without
forecasts* if it doesn't learn, and has never been given one.

**The bound**
- Over any sequence of arrivals, a caller who acts on time pays at most twice what the planner does,
  in holding and restarts together, and has a slip allowance of 0 (`serve_on_time` in proved.stet).
- However a resource is called, you pay at most twice what the planner does, plus the slip
  allowance.
- Without forecasts, if no threshold had to be rounded, a caller who's never late pays at most twice
  what the planner does, even with early steps.
- If you act on time, and work doesn't come before it's expected, a spell costs no more than it
  would without forecasts (`idle_on_time` in proved.stet). Every time that was expected from the
  release on counts, even if it was learned, or was later replaced or withdrawn.
- If you act on time, a spell that's no longer than the linger time costs just what it would without
  forecasts, however wrong they are (`idle_on_time` too).
- The planner picks the best level for each spell. No plan that changes level during a spell is
  cheaper, even if stepping up costs only the difference between two restart costs.

**The advice**
- Without forecasts, `advise` gives an idle resource the usual rule's level.
- With them, it gives the deepest of these:
  - the level that the resource is in
  - the usual rule's level
  - once the linger time is over, any affordable level in `policy.steps` that's no deeper than the
    goal
- Whatever is called, a resource stays ready from the start of a spell until its linger time is over
  or the policy's first step is due, whichever comes first.
- In the usual rule, a tie goes to the level that's cheaper to restart, and then to the one that's
  listed first.
- A forecast sets the expected time for the current or the coming spell, and `release` and `advise`
  keep it. It outlives an arrival just if that ends a straggler's spell, and its time is still to
  come (`forecast_until_arrival` in proved.stet, and `arrive`).
- A straggler's spell never changes what's been learned.
- Whatever calls an idle resource is given, it keeps its level or moves to one that's cheaper to
  hold, until `arrive`. `release` and `forecast` never change the level. In use, a resource stays
  ready.
- Once you've reported an arrival, whatever time you gave, every answer is to stay ready until a
  release is accepted (`answers_until_release` in proved.stet).
- `ask_again_at`, from `release`, `forecast` or `advise`, is the first tick from now on in which
  asking would move the resource. It's none if the resource is in use, or if no such tick fits in an
  Int. So it's never in the past, you miss no step by waiting for it, and you aren't woken for
  nothing.

**The costs**
- Each idle tick and each restart is charged once, at the level that was occupied, and `total()` is
  the sum of the two. `planner`, `spells` and `idle_ticks` are exact.
- `late_ticks` counts exactly the idle ticks that ended with a step still due. Without forecasts,
  those are the ticks in a level that wasn't the cheapest.
- `early_steps` counts exactly the arrivals that came in the same tick as a step, and found the
  resource deeper than the planner's level. In a spell of no length, the planner stays ready.
- `slip_allowance` is exactly the sum of what those slips add, and is never more than you paid.

**Refusals and panics**
- A list of levels is refused just if it's empty, or its first level doesn't restart for free.
  `release`, `forecast` and `advise` are refused just if their time goes backward. Each refusal
  gives the right reason, and changes nothing.
- An arrival is never refused. One with an old time is charged as coming at the latest time.
- No call panics or hangs, and no cost overflows, in a run of up to 2^48 calls in any order
  (`call_in_any_order` in proved.stet). After 2^56 spells, `arrive` would overflow its counts.

### Where the proofs stop
- They take it that you put the resource in the level that you're told, and report each release and
  arrival when it happens. The package can't see the real resource.
- They count whole ticks, and don't see where in a tick something happened.
- The bound and the costs cover the spells that an arrival has ended, and not one that's still going
  on.
- That a time or a price isn't negative is checked at run time, where you pass it in. A negative one
  panics there, and isn't a refusal that you can catch. `Ticks.of(n)` and `Price.of(n)` return none
  for one.
- The rest of learning is only tested, both the length that's expected and that a resource from
  `Resource.new` never learns. The proved rules hold whatever length is expected.
- The wording of refusals, and the demo, are only tested. The running times above are only measured.

The tests also compare the advice and all the costs with models that go tick by tick, for small
prices and any order of calls, with and without forecasts, learning and lingering.
