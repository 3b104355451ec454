// Hair is heavy. This weighs what's left of it, and says how far that tips its owner.
import ./hair { Lock, Puff }

pub const max_degrees = 24
pub type Degrees = Int where -max_degrees <= it <= max_degrees

// A negative `left` is to his right, and a negative `forward` is back onto his heels.
pub data Lean { left: Degrees, forward: Degrees }

// His neck shrugs off about this much pull, and steadies hair that's within this offset of level.
const neck_strength = 2_000_000
const steady_offset = 25

pub fn lean_under(locks: [Lock]) -> Lean {
  claim if locks.is_empty() { result == Lean { left: 0, forward: 0 } }

  // If all of the hair is on one side, he leans that way.
  claim if is_all(locks, puff => puff.at.left > 0) { result.left > 0 }
  claim if is_all(locks, puff => puff.at.left < 0) { result.left < 0 }
  claim if is_all(locks, puff => puff.at.forward > 0) { result.forward > 0 }
  claim if is_all(locks, puff => puff.at.forward < 0) { result.forward < 0 }

  puffs = locks.flat_map(lock => lock.puffs)
  left = puffs.sum(puff => weight(puff) * puff.at.left)
  forward = puffs.sum(puff => weight(puff) * puff.at.forward)

  // Both ways share one resistance, so that he leans in the direction of the pull. It's always more
  // than the pull, so no amount of hair quite knocks him over.
  resistance = max(left.abs(), forward.abs()) + puffs.sum(weight) * steady_offset + neck_strength
  Lean { left: tilt(left, resistance), forward: tilt(forward, resistance) }
}

// Whether there's any hair, and every puff of it passes the test.
spec fn is_all(locks: [Lock], passes: fn(Puff) -> Bool) -> Bool {
  puffs = locks.flat_map(lock => lock.puffs)
  puffs.size > 0 and every puff in puffs { passes(puff) }
}

// A puff weighs as much as it covers, so that hair is as heavy as it looks.
fn weight(puff: Puff) -> Int { puff.radius * puff.radius }

// This rounds away from upright, so that even a wisp shows.
fn tilt(pull: Int, resistance: Int) -> Degrees {
  require pull.abs() < resistance

  claim result.sign() == pull.sign()

  pull.sign() * (max_degrees * pull.abs()).ceil_div(resistance)
}
