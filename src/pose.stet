// Where a body's parts are at one instant.
import shading { Vec3, vec3 }
import ./balance { Lean }
import ./customer { Physique }
import ./face { Face }
import ./hair { Side }
import ./space { Place, Turn, origin, tip }

pub const frame_count = 12
pub type FrameNumber = Int where 0 <= it < frame_count

// `at` is under the lowest part of the shoe. `toes_up` is in degrees, and is negative on tiptoe.
pub data Foot { at: Vec3, toes_up: F32 = 0 }

// Feet and hands are listed as `Side` is, left first. They, and `head`, are relative to the ground.
pub data Pose {
  physique: Physique,
  hips: Place,
  head: Turn,
  feet: [Foot; 2],
  hands: [Vec3; 2],
  elbows: [Vec3?; 2] = [none, none],  // none lets an elbow find its own place
  face: Face = Face {},
  flop: Vec3 = origin,  // how far the hair's ends have swung, in the head's own directions
}

// Which way the hair pulls him, as a fraction of the most that it could.
pub fn pull_of(lean: Lean) -> Vec3 {
  vec3(F32(lean.left), 0, F32(lean.forward)) / F32(balance.max_degrees)
}

// How much this side has to be flung out to balance the other, from 0 to 1.
pub fn lightness(side: Side, pull: Vec3) -> F32 { max(-F32(side.sign) * pull.x, 0) }

// Stands with his hands at his sides. The pull bends his back, and bends his neck further.
pub fn standing(physique: Physique, pull: Vec3) -> Pose {
  var pose = Pose {
    physique,
    hips: Place {
      turn: tip(pull.x * 17, pull.z * 20),
      at: vec3(pull.x * 2, physique.legs - pull.length() * 1.2, pull.z * 2.5),
    },
    head: tip(pull.x * 27, pull.z * 22),
    feet: [planted(physique, :left, pull), planted(physique, :right, pull)],
    hands: [origin, origin],
  }

  for side in Side.all { pose.reach(side, vec3(3, -12, 2)) }
  pose
}

// He spreads his feet against a sideways pull, and rocks onto his heels or toes with any other.
pub fn planted(physique: Physique, side: Side, pull: Vec3) -> Foot {
  spread = hip_width(physique) + 1 + pull.x.abs() * 1.5
  Foot { at: vec3(F32(side.sign) * spread, 0, 0), toes_up: -pull.z * 45 }
}

fn hip_width(physique: Physique) -> F32 { 1.2 + physique.belly * 0.33 }

pub fn Pose.hip(self, side: Side) -> Vec3 {
  @hips.transform_point(vec3(F32(side.sign) * hip_width(@physique), 0, 0))
}

pub fn Pose.shoulder(self, side: Side) -> Vec3 {
  @hips.transform_point(vec3(F32(side.sign) * (@physique.chest * 0.9 + 0.6), @physique.back - 3, 0))
}

// The middle of the head.
pub fn Pose.skull(self) -> Place {
  neck = @hips.transform_point(vec3(0, @physique.back, 0))
  Place { turn: @head, at: neck + @head.rotate(vec3(0, 9, 0.5)) }
}

// Puts a hand at `offset` from its shoulder, where x is outward, and clear of the belly.
pub fn Pose.reach(edit self, side: Side, offset: Vec3) {
  clearance = max(@physique.belly - @physique.chest, 0)
  outward = F32(side.sign) * (offset.x + clearance)
  @hands[Int(side)] = @shoulder(side) + @hips.turn.rotate(vec3(outward, offset.y, offset.z))
}

pub fn Pose.put_hands_on_hips(edit self) {
  for side in Side.all { @reach(side, vec3(1, 6 - @physique.back, 3)) }
}

// Puts a hand at `offset` from the middle of the head. The arm stretches to go around the head.
pub fn Pose.reach_overhead(edit self, side: Side, offset: Vec3) {
  skull = @skull()
  @hands[Int(side)] = skull.transform_point(offset)
  @elbows[Int(side)] = skull.transform_point(vec3(F32(side.sign) * 16, offset.y * 0.4 - 5, 2))
}
