// Decides when to move an idle resource to a deeper sleep level, at no more than twice the cost of
// a planner who knew every arrival.
//
// Make a Policy from a list of Levels, and a Resource from the policy. Call the resource's
// `release` when its work is done, `advise` when it says to ask again, and `arrive` when there's
// more work. If the last two fall on the same tick, call `arrive` first. If you know when
// work is next expected, call `forecast`, and it may sleep sooner. One that's made by
// `Resource.learning` makes forecasts of its own. Give either kind a `linger` time, and forecasts
// wait that long after each release, in case of a straggler.

pub module

must only panic explicitly

import ./costs
import ./levels
import ./policy
import ./resource
import ./spell

pub type Ticks = levels.Ticks
pub type Price = levels.Price
pub type Level = levels.Level

pub type Policy = policy.Policy
pub type Step = policy.Step
pub type Advice = policy.Advice
pub type InvalidLevels = policy.InvalidLevels

pub type Resource = resource.Resource
pub type TimeWentBackward = resource.TimeWentBackward

pub type Costs = costs.Costs
pub type Total = spell.Total
