// Standing still, as far as his hair allows.
import math { tau }
import shading { vec3 }
import ./canvas { Canvas }
import ./customer { Victim }
import ./face { Face }
import ./figure
import ./hair { Side }
import ./pose as poses { FrameNumber, Pose, frame_count }
import ./space { Facing }

// How much of the pull he has given in to, in each frame. It takes eight frames to drag him over,
// and he's back in four. None is below 0, which would take him past upright.
const sag: [F32; 12] = [0.3, 0.34, 0.41, 0.5, 0.61, 0.73, 0.85, 0.95, 1, 0.86, 0.6, 0.38]

const blink_frame = 4

pub fn draw(victim: Victim, facing: Facing, number: FrameNumber) -> Canvas {
  var frame = Canvas(facing.degrees)
  figure.draw_victim(edit frame, victim, sway(victim, number))
  frame
}

fn sway(victim: Victim, number: FrameNumber) -> Pose {
  pull = poses.pull_of(victim.lean)
  angle = F32(tau) * F32(number) / F32(frame_count)
  var pose = poses.standing(victim.customer.looks.physique, pull * sag[number])
  pose.hips.at.y -= 0.6 - angle.cos() * 0.6  // He breathes out as he sinks.
  pose.face = mood(victim, number)
  drop = (pose.physique.legs + pose.physique.back) / 2 - 6  // Any lower, and a hand hides a shoe.
  for side in Side.all {
    // His feet are braced for the whole pull, so that they don't shift as it comes and goes.
    pose.feet[Int(side)] = poses.planted(pose.physique, side, pull)

    // His hands go round in circles, so that he moves in every frame even with no lean or face.
    turn = angle + F32(Int(side)) * F32(tau) / 4
    fidget = vec3(4 + turn.cos() * 1.5, turn.sin() * 1.5 - drop, 2 + turn.cos())
    flung_out = vec3(13, 1, 1)
    pose.reach(side, fidget.mix(flung_out, poses.lightness(side, pull) * sag[number]))
  }

  pose
}

fn mood(victim: Victim, number: FrameNumber) -> Face {
  eyes: face.Eyes = if number == blink_frame { :shut } else { :open }
  if victim.is_uncut() { return Face { eyes, mouth: :smile } }
  Face { eyes, mouth: :frown, worry: 1 }
}
