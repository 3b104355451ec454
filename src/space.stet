// Everything is modeled in three dimensions and in pixels, with x to a person's own left, y up and
// z ahead of him. He is turned to face another way and never flipped, so his left stays his left.
import shading { Vec3, vec3 }
import extra/space as rotations

pub type Turn = rotations.Quat<F32>

// Where a part of the body is, and which way it points.
pub type Place = rotations.Pose<F32>

pub const origin = vec3(0, 0, 0)

// The side views are turned a little toward us, or a sideways lean wouldn't show in them.
pub table Facing | degrees: F32 {
  down           | 0
  left           | -60
  right          | 60
  up             | 180
}

// Turns the nose toward his left.
pub fn yaw(degrees: F32) -> Turn { Turn.from_rotation_vector(vec3(0, degrees.to_radians(), 0)) }

// Tips what's upright so many degrees to his left and forward.
pub fn tip(left: F32, forward: F32) -> Turn {
  Turn.from_rotation_vector(vec3(forward.to_radians(), 0, -left.to_radians()))
}

// The point that's `t` of the way along a curve that bends toward `via`.
pub fn curve(from: Vec3, via: Vec3, to: Vec3, t: F32) -> Vec3 {
  from.mix(via, t).mix(via.mix(to, t), t)
}

pub fn nearest_int(x: F32) -> Int { x.round().to_int() else panic("a length isn't finite") }
