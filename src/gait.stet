// Getting about under a load of hair.
import math { pi, tau }
import shading { Vec3, vec3 }
import ./balance { Lean, tipped_degrees }
import ./canvas { Canvas }
import ./customer { Victim }
import ./face { Face }
import ./figure
import ./hair { Side }
import ./pose as poses { Foot, Pose }
import ./space { Facing, tip, yaw }

// `contact` is the part of the cycle that a foot spends on the ground, where it covers `stride`.
//
// His feet don't skid if that matches how far a game moves him meanwhile, which is the row's speed
// in sheet.Row, times 12 frames, times `contact`. The side views face 60 degrees away from us, so
// only sin(60) of a stride shows across the screen:
//
//     walk: 2 * 12 * 1/2 / sin(60) = 13.856
//     run:  4 * 12 * 1/3 / sin(60) = 18.475
pub table Gait | contact: F32 | stride: F32 | lift: F32 | stoop: F32 {
  walk         | 0.5          | 13.856      | 3         | 0
  run          | 0.33334      | 18.475      | 9         | 16
}

pub fn draw(victim: Victim, gait: Gait, facing: Facing, phase: F32) -> Canvas {
  var frame = Canvas(facing.degrees)
  figure.draw_victim(edit frame, victim, stagger(victim, gait, phase))
  frame
}

// `phase` goes from 0 to 1 over two steps. Everything here has that period, so that it loops.
fn stagger(victim: Victim, gait: Gait, phase: F32) -> Pose {
  pull = poses.pull_of(victim.lean)
  angle = F32(tau) * phase

  // He lurches over the foot on his heavy side, and hauls himself back over the other.
  lurch = angle.sin() * shading.sign(pull.x)
  rock = (2 * angle).sin()
  var pose = poses.standing(
    victim.customer.looks.physique,
    vec3(pull.x * (0.75 + 0.35 * lurch), 0, pull.z * (0.85 + 0.15 * rock)),
  )

  pose.hips.at += vec3(pull.x * lurch * 3 + angle.sin() * 0.6, bounce(gait, angle), 0)
  pose.hips.turn =
    tip(0, stoop(gait, victim.lean)).times(pose.hips.turn).times(yaw(angle.cos() * 8))
  pose.flop = vec3(-pull.x.abs() * angle.cos() * 2, rock * 1.2, -gait.stoop * 0.2)
  pose.face = strain(victim, gait, lurch)
  for side in Side.all {
    own_phase = shading.fract(phase + F32(Int(side)) / 2)
    stance = poses.planted(pose.physique, side, pull)
    pose.feet[Int(side)] = step(stance, gait, side, own_phase, pull)
    pose.reach(side, arm_swing(gait, side, own_phase, pull))
  }

  pose
}

// The stoop gives way to a backward pull, and is all gone once he's back on his heels.
fn stoop(gait: Gait, lean: Lean) -> F32 {
  backward = (-lean.forward).clamp(0, tipped_degrees)
  gait.stoop * (1 - F32(backward) / F32(tipped_degrees))
}

fn bounce(gait: Gait, angle: F32) -> F32 {
  match gait {
    :walk => -1 - (2 * angle).cos() * 0.9
    :run => -0.5 - (2 * angle - F32(tau) / 3).cos() * 2.2
  }
}

// A planted foot moves straight back at a steady speed, so that it grips the ground in a game.
fn step(standing: Foot, gait: Gait, side: Side, phase: F32, pull: Vec3) -> Foot {
  planted = standing.at + vec3(pull.x * 3, 0, 0)
  if phase <= gait.contact {
    along = gait.stride * (0.5 - phase / gait.contact)
    return Foot { ..standing, at: planted + vec3(0, 0, along) }
  }

  swing = (phase - gait.contact) / (1 - gait.contact)
  arc = (F32(pi) * swing).sin()
  follow_through = gait.lift * 0.6 * (F32(tau) * swing).sin()
  kick = poses.lightness(side, pull)
  Foot {
    at: planted + vec3(
      F32(side.sign) * kick * 10 * arc,
      (gait.lift + kick * 4) * arc,
      gait.stride * (shading.smoothstep(0, 1, swing) - 0.5) - follow_through,
    ),
    toes_up: standing.toes_up + arc * (swing - 0.6) * 70,
  }
}

fn arm_swing(gait: Gait, side: Side, phase: F32, pull: Vec3) -> Vec3 {
  angle = F32(tau) * phase
  easy = match gait {
    :walk => vec3(3, -12, 1 - angle.cos() * 6)
    :run => vec3(3.5, -6 - angle.cos() * 2.5, 3 - angle.cos() * 8)
  }

  windmill = vec3(5, 1 + angle.sin() * 5, 10 + angle.cos() * 3)
  trailing = vec3(6, -4 + angle.sin() * 4, -10)
  flapping = vec3(13, 1 + (2 * angle).sin() * 4, 1)
  easy
    .mix(if pull.z < 0 { windmill } else { trailing }, pull.z * pull.z)
    .mix(flapping, poses.lightness(side, pull))
}

fn strain(victim: Victim, gait: Gait, lurch: F32) -> Face {
  pull = poses.pull_of(victim.lean)
  if victim.is_uncut() { return Face { mouth: :smile } }
  if gait == :run { return Face { eyes: :popping, mouth: :gasp, worry: 1 } }
  if pull.length() < 0.3 { return Face { mouth: :frown, worry: 0.5 } }
  Face { mouth: if lurch > 0.4 { :gasp } else { :gritted }, gaze: vec3(pull.x, 0.5, 0), worry: 1 }
}
