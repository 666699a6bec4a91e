// Decides when to move an idle resource to a deeper sleep level, at no more than twice the cost of
// a planner who knew every arrival.

pub module

must only panic explicitly

import ./costs
import ./levels
import ./policy
import ./resource
import ./spell

pub type Ticks = levels.Ticks
pub type Price = levels.Price
pub type Level = levels.Level
pub type Policy = policy.Policy
pub type Step = policy.Step
pub type InvalidLevels = policy.InvalidLevels
pub type Advice = policy.Advice
pub type Resource = resource.Resource
pub type TimeWentBackward = resource.TimeWentBackward
pub type Costs = costs.Costs
pub type Total = spell.Total
