// A slow, plain check of a drawn head against the haircut, for the other tests.
import shading { Vec3, vec3 }
import ./canvas { Canvas }
import ./customer { Victim }
import ./frames { Dot, dots, in_person }
import ./hair { Seconds, Spot }
import ./pose { Pose }
import ./space

// A man who faces `degrees` to the right of us. This doesn't use the frame's own view, which it
// would then share a flip with.
data Bearings { left: Vec3, forward: Vec3 }

fn bearings(degrees: F32) -> Bearings {
  angle = degrees.to_radians()
  Bearings { left: vec3(angle.cos(), 0, -angle.sin()), forward: vec3(angle.sin(), 0, angle.cos()) }
}

// Where a spot on his head is, as a column, a row and a depth.
fn seen_at(spot: Spot, pose: Pose, facing: Bearings) -> Vec3 {
  at = pose.skull().transform_point(vec3(F32(spot.left), F32(spot.up), F32(spot.forward)) / 10)
  turned = facing.left * at.x + facing.forward * at.z
  vec3(63.5 + turned.x, 97.5 - at.y, turned.z)
}

fn distance(dot: Dot, at: Vec3) -> F32 {
  (vec3(F32(dot.column), F32(dot.row), dot.depth) - at).length()
}

// A customer whose only hair is on his scalp.
pub fn without_moustache(seed: Int, cut: Seconds) -> Victim {
  var victim = customer.visit(seed, cut)
  victim.customer.looks.has_moustache = false
  victim
}

// There's stubble just where locks were shaved.
pub fn expect_patch(frame: Canvas, degrees: F32, victim: Victim, pose: Pose) {
  facing = bearings(degrees)
  middle = seen_at(Spot { left: 0, up: 0, forward: 0 }, pose, facing)
  roots = victim.haircut.shaved.map(lock => seen_at(lock.root, pose, facing))
  for dot in in_person(dots(frame)) {
    if dot.ink == :stubble { expect roots.any(root => distance(dot, root) < 2.3) }
    if dot.ink == :skin and distance(dot, middle) < 10.05 {
      expect roots.all(root => distance(dot, root) > 2.2)
    }
  }
}

// Every puff that's left is drawn, unless something is in front of it, and there's no other hair
// but the thread from each puff to the next. He mustn't have a moustache.
pub fn expect_hair(frame: Canvas, degrees: F32, victim: Victim, pose: Pose) {
  facing = bearings(degrees)
  locks = victim.haircut.remaining.map(lock => lock.puffs.map(puff => {
    at = vec3(F32(puff.at.left), F32(puff.at.up), F32(puff.at.forward)) / 10
    swing = pose.flop.length() * (max(at.length() - 10, 0) / 20).powi(2)
    (seen_at(puff.at, pose, facing), F32(puff.radius) / 10, swing)
  }))

  puffs = locks.flat_map(lock => lock)
  for dot in in_person(dots(frame)) {
    if dot.ink != :hair { continue }
    expect puffs.any(((at, radius, swing)) => distance(dot, at) < radius + swing + 0.01)
      or locks.any(lock => is_on_thread(dot, lock))
  }

  for (at, radius, swing) in puffs {
    if radius < swing + 0.8 { continue }  // It may have swung clear of this pixel.
    nearest = frame.at(space.nearest_int(at.x), space.nearest_int(at.y))
    expect nearest is some(dab) and dab.depth > at.z - swing
  }
}

// Each puff is a place, a radius and how far it may have swung. The thread is one pixel thick, so
// it's at most half a diagonal from the middle of a pixel that shows it, and a little behind.
fn is_on_thread(dot: Dot, puffs: [(Vec3, F32, F32)]) -> Bool {
  for i in 1..puffs.size {
    ((from, _, first_swing), (to, _, last_swing)) = (puffs[i - 1], puffs[i])
    offset = vec3(F32(dot.column), F32(dot.row), dot.depth) - from
    along = (offset.dot(to - from) / (to - from).length_squared()).clamp(0, 1)
    if distance(dot, from.mix(to, along)) < 0.75 + max(first_swing, last_swing) { return true }
  }

  false
}
