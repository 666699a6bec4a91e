// The package's promises that take more than one call to state. This file is only here for its
// proofs, and users can't import it.
import ./levels { Ticks }
import ./policy { Policy, is_deeper }

// The longer a resource is idle, the more deeply it sleeps.
pub proof fn only_sleeps_more_deeply(policy: Policy, earlier: Ticks, later: Ticks) {
  require earlier <= later

  spec first = policy.advise(earlier).level
  spec second = policy.advise(later).level

  claim second == first or is_deeper(policy.levels[second], policy.levels[first])
}

// The advice stays the same until it's time to ask again, and then the level changes.
pub proof fn asks_again_just_in_time(policy: Policy, earlier: Ticks, later: Ticks) {
  require earlier <= later

  spec first = policy.advise(earlier)
  spec second = policy.advise(later)

  claim if first.ask_again_at is some(next) and later >= next {
    second.level != first.level
  } else {
    second == first
  }
}
