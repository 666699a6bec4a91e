# doze
How long should something costly stay ready when nobody is using it? Describe its sleep levels, and
doze says which one to occupy and when to ask again. Whatever the arrivals are, holding and
restarting cost at most twice what they'd cost a planner who knew them all. Use it to power down a
radio, or to retire warm containers.

Add it with `stet add DIR local/doze`, where DIR is this folder.

```stet
import local/doze { Advice, Level, Policy, Resource }

test "a radio powers down between packets" {
  policy = Policy.new([
    Level { holding: 10, restart: 0 },  // 0: listening. The first level is the ready one.
    Level { holding: 4, restart: 30 },  // 1: standby
    Level { holding: 0, restart: 130 },  // 2: off
  ])

  var radio = Resource.new(policy)
  expect radio.release(100) == Advice { level: 0, ask_again_at: 105 }
  expect radio.advise(105) == Advice { level: 1, ask_again_at: 125 }
  expect radio.advise(125) == Advice { level: 2, ask_again_at: none }
  expect radio.arrive(200) == 2  // The level to restart from.
  expect radio.costs.total() == 260 and radio.costs.planner == 130
}
```
demo/main.stet is a whole program, with the loop that a caller needs.

## Using it
Time is in whole *ticks* and costs are whole numbers. You choose both units, and each number can be
any Int from 0 up. `holding` is the cost of one tick, so choose a cost unit that's small enough to
make it whole. The package reads no clock. For ticks of a millisecond, pass it
`(Clock.monotonic() - started).ms()`.

| Call | What it does |
|-|-|
| `Policy.new(levels)` | Derives the thresholds, which are in `policy.steps`. It fails unless there's a first level that restarts for free. The others can be in any order. |
| `policy.advise(idle_for)` | Gives the advice for a resource that has been idle that long, if you'd rather keep the state yourself. Its `ask_again_at` is counted from the start of the spell too. It takes a step that's due at once, even when `idle_for` is 0, so see to any work first. |
| `Resource.new(policy)` | Follows one resource, which starts out ready and in use. |
| `resource.release(now)` | Says that all the work is done, and returns when to ask. Arrivals aren't counted, so if jobs overlap, call it only after the last one. |
| `resource.advise(now)` | Returns the level to occupy and when to ask again. Asking early does no harm. |
| `resource.arrive(now)` | Says that there's work, and returns the level to restart from. |
| `resource.costs` | Has the `holding` and `restart` costs of the idle spells that have ended, their `total()`, and what the `planner` would have paid. A spell adds nothing to them until `arrive` ends it, however long it lasts. |

A level is named by its position in your list. A call whose time goes backward fails, and changes
nothing. `Policy.new` takes time in proportion to the levels times the steps, which is about 5 ms
for a thousand of each. `advise` is a binary search, and `arrive` looks at each level once.

## The bound
Each idle tick is spent in the level that would be cheapest if the spell ended with that tick. So
the threshold between two levels is the difference in their restart costs over the difference in
their holding costs, rounded down.

The bound assumes that stepping down is free, that any waiting is priced into `restart`, and that
you **act on time**:
- Call `advise` at `ask_again_at`. Each tick of delay is counted in `costs.late_ticks`.
- If work arrives in that same tick, call `arrive` instead. If you'd already taken a step that fell
  due in that tick, it's counted in `costs.early_steps`.

Each of those slips adds at most one tick of the ready level's holding cost to the bound.

On a real clock you can't always avoid an early step, since a timer fires as its tick begins and
work may come later in that tick. That matters little if a tick of staying ready costs far less than
any restart. If it costs more, you can pay many times what the planner does, so use shorter ticks.
Early steps add nothing to the bound if no threshold in `policy.steps` had to be rounded, as in the
example.

## What's proved
These hold for any levels, prices and times.

**The bound**
- Over any sequence of arrivals, a caller who acts on time pays at most twice what the planner does,
  in holding and restarts together (`serve_on_time` in proved.stet).
- However a resource is called,
  `holding + restart <= 2 * planner + ready holding * (late_ticks + early_steps)`.
- If no threshold had to be rounded, that holds without `early_steps`.
- The planner picks the best level for each spell. No plan that changes level during a spell is
  cheaper, even if stepping up costs only the difference between two restart costs.

**The advice**
- In an idle spell, `advise` names the level that would be cheapest if the spell ended with this
  tick. A tie goes to the level that's cheaper to restart, and then to the one that's listed first.
- Whatever calls an idle resource is given, it keeps its level or moves to one that's cheaper to
  hold, until `arrive`. `release` never changes the level. In use, a resource stays ready.
- `ask_again_at`, from `release` or `advise`, is the first tick from now on in which the level isn't
  the cheapest. It's none if the resource is in use, or if no such tick fits in an Int. So it's
  never in the past, you miss no step by waiting for it, and you aren't woken for nothing.

**The costs**
- Each idle tick and each restart is charged once, at the level that was occupied, and `total()` is
  the sum of the two. `planner`, `spells` and `idle_ticks` are exact.
- `late_ticks` counts exactly the idle ticks that were spent in a level that wasn't the cheapest.
- `early_steps` counts exactly the arrivals that found the resource too deep: a shallower level
  would have been better for that spell, or it had left the ready level in a spell of no length.

**Refusals and panics**
- Levels are refused only as the table says, and a time only if it goes backward. Each refusal has
  the right case or the right two times, and a refused call changes nothing.
- No call panics or hangs, and no cost overflows, in a run of up to 2^48 calls in any order
  (`call_in_any_order` in proved.stet). After 2^56 spells, `arrive` would overflow its counts.

### Where the proofs stop
- They take it that you put the resource in the level that you're told, and report each release and
  arrival when it happens. The package can't see the real resource.
- They count whole ticks, and don't see where in a tick something happened.
- They cover the spells that an arrival has ended, and not one that's still going on.
- That a time or a price isn't negative is checked at run time, where you pass it in. A negative one
  panics there, and isn't a refusal that you can catch. `Ticks.of(n)` and `Price.of(n)` return none
  for one.
- The wording of refusals, and the demo, are only tested. The running times above are only measured.

The tests also compare the advice and all the costs with a model that goes tick by tick, for small
prices and any order of calls.
