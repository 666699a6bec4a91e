// What a resource's idle spells have cost, beside what they would have cost the planner.

import ./levels { Ticks, least_cost }
import ./policy { Policy }
import ./spell { Savings, Spell, Total, ample_savings, early_step_allowance }

// The totals over the spells that an arrival has ended. Time in use isn't counted, since it costs
// the planner just as much.
pub data Costs {
  spells: Size = 0,
  idle_ticks: Ticks = 0,
  holding: Total = 0,
  restart: Total = 0,

  // What a planner who knew every arrival would have paid for the same spells.
  planner: Total = 0,

  // The ticks that passed after it was time to ask again, before the caller did.
  late_ticks: Ticks = 0,

  // The arrivals that found the resource deeper than the planner's level, in the very tick that it
  // stepped.
  early_steps: Size = 0,

  // For each late tick, the holding cost of the level that it was spent in. For each early step,
  // the ready level's holding cost or the restart that was paid, whichever is less. Like `total()`,
  // it can be too large for a Total.
  slip_allowance: i128 = 0,
}

// Returns all that was paid. It's at most twice `planner`, plus `slip_allowance`.
pub fn Costs.total(self) -> i128 {
  claim result == @holding + @restart

  @holding + @restart
}

// Returns how far these costs are below the bound, up to what's ample.
internal fn Costs.savings(self) -> Savings {
  proved require @headroom() >= 0 and cannot_overflow(self)
  claim result == min(@headroom(), ample_savings)

  // The bound itself may not fit in an i128.
  min(2 * @planner - (@total() - @slip_allowance), ample_savings)
}

// Adds a spell that an arrival has just ended.
internal fn Costs.add(edit self, spell: Spell, policy: Policy) {
  proved require spell.is_valid(policy)
  proved require cannot_overflow(self) and @idle_ticks + spell.length <= Int.max_value()
  claim cannot_overflow(self)

  // No tick costs more than the largest price, and the planner could have stayed ready.
  prove spell.holding <= Int.max_value() * spell.length
  prove least_cost(policy.levels, spell.length) <= Int.max_value() * spell.length

  @spells += 1
  @idle_ticks += spell.length
  @holding += spell.holding
  @restart += spell.restart(policy)
  @planner += policy.planner_cost(u64(spell.length))
  @late_ticks += spell.late_ticks
  @slip_allowance += spell.late_holding
  if spell.would_count_early_step(policy) {
    @early_steps += 1
    @slip_allowance += early_step_allowance(policy, spell.level_prices(policy))
  }
}

// How far the costs are below the bound.
pub spec fn Costs.headroom(self) -> Int { 2 * @planner + @slip_allowance - (@holding + @restart) }

// Each total is limited by a time or a count, which keeps it inside its type.
pub spec fn cannot_overflow(costs: Costs) -> Bool {
  costs.holding <= Int.max_value() * costs.idle_ticks
    and costs.planner <= Int.max_value() * costs.idle_ticks
    and costs.restart <= Int.max_value() * costs.spells
    and costs.late_ticks <= costs.idle_ticks
    and costs.early_steps <= costs.spells
    and 0 <= costs.slip_allowance <= costs.holding + costs.restart
}
