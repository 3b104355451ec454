// Hair is heavy. This weighs what's left of it, and says how far that tips its owner.
import ./hair { Lock, Puff }

pub const max_degrees = 24
pub type Degrees = Int where -max_degrees <= it <= max_degrees

// A negative `left` is to his right, and a negative `forward` is back onto his heels.
pub data Lean { left: Degrees, forward: Degrees }

// From this much lean he no longer counts as upright.
pub const tipped_degrees = 10

// His neck shrugs off about this much pull, and steadies hair that's within this offset of level.
const neck_strength = 2_000_000
const steady_offset = 25

pub fn lean_under(locks: [Lock]) -> Lean {
  claim if locks.is_empty() { result == Lean { left: 0, forward: 0 } }

  // He leans the way that the hair pulls, and not at all where it balances.
  claim result.left.sign() == leftward_pull(locks).sign()
  claim result.forward.sign() == forward_pull(locks).sign()

  // Of those two ways, he never leans further in the one that pulls less.
  claim if leftward_pull(locks).abs() >= forward_pull(locks).abs() {
    result.left.abs() >= result.forward.abs()
  }

  claim if forward_pull(locks).abs() >= leftward_pull(locks).abs() {
    result.forward.abs() >= result.left.abs()
  }

  // If all of the hair is on one side, he leans that way.
  claim if is_all(locks, puff => puff.at.left > 0) { result.left > 0 }
  claim if is_all(locks, puff => puff.at.left < 0) { result.left < 0 }
  claim if is_all(locks, puff => puff.at.forward > 0) { result.forward > 0 }
  claim if is_all(locks, puff => puff.at.forward < 0) { result.forward < 0 }

  // However the hair is weighed, he never leans toward a side that has none.
  claim if result.left > 0 { has_any(locks, puff => puff.at.left > 0) }
  claim if result.left < 0 { has_any(locks, puff => puff.at.left < 0) }
  claim if result.forward > 0 { has_any(locks, puff => puff.at.forward > 0) }
  claim if result.forward < 0 { has_any(locks, puff => puff.at.forward < 0) }

  puffs = locks.flat_map(lock => lock.puffs)
  left = puffs.sum(puff => weight(puff) * puff.at.left)
  forward = puffs.sum(puff => weight(puff) * puff.at.forward)

  // Both ways share one resistance, so that he leans in the direction of the pull. It's always more
  // than the pull, so no amount of hair quite knocks him over.
  resistance = max(left.abs(), forward.abs()) + puffs.sum(weight) * steady_offset + neck_strength
  prove left == leftward_pull(locks) and forward == forward_pull(locks)
  proof a_harder_pull_never_tilts_less(left, forward, resistance)
  proof a_harder_pull_never_tilts_less(forward, left, resistance)
  Lean { left: tilt(left, resistance), forward: tilt(forward, resistance) }
}

// Each puff pulls by its area, times how far out it is. These don't call `weight`, so that they
// check it too.
spec fn leftward_pull(locks: [Lock]) -> Int {
  locks.flat_map(lock => lock.puffs).sum(puff => puff.radius * puff.radius * puff.at.left)
}

spec fn forward_pull(locks: [Lock]) -> Int {
  locks.flat_map(lock => lock.puffs).sum(puff => puff.radius * puff.radius * puff.at.forward)
}

// Whether there's any hair, and every puff of it passes the test.
spec fn is_all(locks: [Lock], passes: fn(Puff) -> Bool) -> Bool {
  puffs = locks.flat_map(lock => lock.puffs)
  puffs.size > 0 and every puff in puffs { passes(puff) }
}

spec fn has_any(locks: [Lock], passes: fn(Puff) -> Bool) -> Bool {
  any puff in locks.flat_map(lock => lock.puffs) { passes(puff) }
}

// A puff weighs as much as it covers, so that hair is as heavy as it looks.
fn weight(puff: Puff) -> Int { puff.radius * puff.radius }

// This rounds away from upright, so that even a wisp shows.
fn tilt(pull: Int, resistance: Int) -> Degrees {
  require pull.abs() < resistance

  claim result.sign() == pull.sign()

  pull.sign() * (max_degrees * pull.abs()).ceil_div(resistance)
}

proof fn a_harder_pull_never_tilts_less(pull: Int, other: Int, resistance: Int) {
  require pull.abs() < resistance, other.abs() < resistance

  claim if pull.abs() >= other.abs() {
    tilt(pull, resistance).abs() >= tilt(other, resistance).abs()
  }
}
