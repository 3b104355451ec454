// Checks of how a pose carries its hair, for the other tests.
import shading { Vec3, vec3 }
import ./balance { Lean }
import ./customer { Physique, Victim }
import ./pose { Pose }

// A bald man with no lean, for tests that try every physique, and give him leans of their own.
pub fn built_like(physique: Physique) -> Victim {
  var victim = customer.visit(85, 60)
  victim.customer.looks.physique = physique
  victim
}

// From the middle of his hips to the middle of his head.
pub fn spine(pose: Pose) -> Vec3 { pose.skull().at - pose.hips.at }

// Each part of the lean carries his head that way, from where it would be without that part.
// `act` poses him for one frame.
pub fn expect_follows(victim: Victim, lean: Lean, act: fn(Victim) -> Pose) {
  laden = spine(act(Victim { ..victim, lean }))
  left = laden.x - spine(act(Victim { ..victim, lean: Lean { ..lean, left: 0 } })).x
  forward = laden.z - spine(act(Victim { ..victim, lean: Lean { ..lean, forward: 0 } })).z
  for (pixels, degrees) in [(left, lean.left), (forward, lean.forward)] {
    expect pixels * F32(degrees.sign()) >= 0.04 * F32(degrees.abs())
  }
}

// His back is upright, and his head doesn't hang to either side.
pub fn expect_straight(pose: Pose) {
  up = vec3(0, 1, 0)
  expect (pose.hips.turn.rotate(up) - up).length() < 0.001
  expect pose.head.rotate(up).x.abs() < 0.001
}
