// A head of hair, and what the clippers leave of it. Lengths are whole tenths of a pixel, so that
// the weighing in balance.stet is exact.

pub const haircut_seconds = 60
const locks_per_second = 2
pub const lock_count = haircut_seconds * locks_per_second

// How long the clippers ran before the power failed.
pub type Seconds = Int where 0 <= it <= haircut_seconds, "a haircut takes from 0 to 60 seconds"

pub type Offset = Int where -400 <= it <= 400
pub type Radius = Int where 1 <= it <= 80

// A place, measured from the middle of the head. `left` is the customer's own left.
pub data Spot { left: Offset, up: Offset, forward: Offset }

pub data Puff { at: Spot, radius: Radius }

// A string of puffs that grows from one root, so the clippers take all of it or none.
pub data Lock { root: Spot, puffs: List<Puff> }

// The locks are in the order that the clippers reach them, starting on the side `first`.
pub data Hairdo { locks: List<Lock>, route: Route, first: Side } where locks.size == lock_count

pub data Haircut { shaved: List<Lock>, remaining: List<Lock> }

// The way that the clippers travel. Each route is a little askew, so that it leaves no head even.
pub table Route | sideways: Int | forward: Int {
  ear_to_ear    | 10            | -1
  brow_to_nape  | 4             | -10
  nape_to_brow  | 4             | 10
}

pub table Side | sign: Int {
  left         | 1
  right        | -1
}

// Lines up the locks for clippers that follow `route`, and end up on the side `last`.
pub fn Hairdo.new(locks: [Lock], route: Route, last: Side) -> Hairdo {
  require locks.size == lock_count

  sideways = route.sideways * last.sign
  Hairdo {
    locks: locks.sorted_by(lock => lock.root.left * sideways + lock.root.forward * route.forward),
    route,
    first: if last == :left { :right } else { :left },
  }
}

pub fn Hairdo.clip(self, cut: Seconds) -> Haircut {
  // The clippers neither make nor change a lock, and take two each second.
  claim result.shaved + result.remaining == @locks
  claim result.shaved.size == 2 * cut

  reached = cut * locks_per_second
  Haircut { shaved: copy @locks[..reached], remaining: copy @locks[reached..] }
}
