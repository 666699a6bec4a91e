# doze
How long should something costly stay ready when nobody is using it? Describe its sleep levels, and
doze says which one to occupy and when to ask again. Whatever the arrivals are, holding and
restarting cost at most twice what they'd cost a planner who knew them all. Use it to power down a
radio, or to retire warm containers.

Add it with `stet add DIR local/doze`, where DIR is this folder.

```stet
import local/doze { Advice, Level, Policy, Resource }

test "a radio powers down between packets" {
  policy = Policy.new([
    Level { holding: 10, restart: 0 },  // 0: listening. The first level is the ready one.
    Level { holding: 4, restart: 30 },  // 1: standby
    Level { holding: 0, restart: 130 },  // 2: off
  ])

  var radio = Resource.new(policy)
  expect radio.release(100) == Advice { level: 0, ask_again_at: 105 }
  expect radio.advise(105) == Advice { level: 1, ask_again_at: 125 }
  expect radio.advise(125) == Advice { level: 2, ask_again_at: none }
  expect radio.arrive(200) == 2  // The level to restart from.
  expect radio.costs.total() == 260 and radio.costs.planner == 130
}
```
demo/main.stet is a whole program, with the loop that a caller needs.

## Using it
Time is in whole *ticks* and costs are whole numbers. You choose both units, and each number can be
any Int from 0 up. `holding` is the cost of one tick, so choose a cost unit that's small enough to
make it whole. The package reads no clock. For ticks of a millisecond, pass it
`(Clock.monotonic() - started).ms()`.

| Call | What it does |
|-|-|
| `Policy.new(levels)` | Derives the thresholds, which are in `policy.steps`. It fails unless there's a first level that restarts for free. The others can be in any order. |
| `policy.advise(idle_for)` | Gives the advice for a resource that has been idle that long, if you'd rather keep the state yourself. |
| `Resource.new(policy)` | Follows one resource, which starts out ready and in use. |
| `resource.release(now)` | Says that the work is done, and returns when to ask. |
| `resource.advise(now)` | Returns the level to occupy and when to ask again. Asking early does no harm. |
| `resource.arrive(now)` | Says that there's work, and returns the level to restart from. |
| `resource.costs` | Has the `holding` and `restart` costs of the idle spells that have ended, their `total()`, and what the `planner` would have paid. |

A level is named by its position in your list. A call whose time goes backward fails, and changes
nothing. `Policy.new` takes time in proportion to the levels times the steps, which is about 5 ms
for a thousand of each. `advise` is a binary search, and `arrive` looks at each level once.

## The bound
Each idle tick is spent in the level that would be cheapest if the spell ended with that tick. So
the threshold between two levels is the difference in their restart costs over the difference in
their holding costs, rounded down.

The bound assumes that stepping down is free, that any waiting is priced into `restart`, and that
you **act on time**:
- Call `advise` at `ask_again_at`. Each tick of delay is counted in `costs.late_ticks`.
- If work arrives in that same tick, call `arrive` instead. If you'd already stepped down, that's
  counted in `costs.early_steps`.

Each of those slips adds at most one tick of the ready level's holding cost to the bound, so early
steps matter little if your ticks are short.

## What's proved
- For any levels and any sequence of arrivals, a caller who acts on time pays at most twice what the
  planner does (`serve_on_time` in proved.stet). The planner picks the best level for each spell,
  and no plan that changes level during a spell is cheaper.
- However a resource is called, `total() <= 2 * planner + ready holding * (late_ticks + early_steps)`.
- The level that's advised is a cheapest one for a spell that ends with this tick.
- While idle, a resource only moves to levels that are cheaper to hold. In use, it stays ready.
- A policy's advice stays the same until it's time to ask again, and then the level changes.
- Each idle tick and each restart is charged once, at the level that was occupied, and `planner` is
  exact.
- Levels are refused only as the table says, and a time only if it goes backward.

These are only tested, mostly against a model that goes tick by tick: the exact values of `spells`,
`idle_ticks`, `late_ticks` and `early_steps`, and which of two identical levels is used. That a time
or a price isn't negative is checked where you pass it in.
