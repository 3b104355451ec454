// He drags what's left across the bare patch. It holds for a moment, and then springs back.
import shading { Vec3, mix, vec3 }
import ./canvas { Canvas }
import ./customer { Victim }
import ./face { Face }
import ./figure { Ball }
import ./hair { Lock, Side }
import ./marks
import ./pose as poses { FrameNumber, Pose }
import ./styles { in_pixels }

// How far over the hair is in each frame.
const progress: [F32; 12] = [0, 0, 0.25, 0.55, 0.82, 1, 1, 1, 0.8, 0, 0, 0]

pub fn draw(victim: Victim, number: FrameNumber) -> Canvas {
  hairdo = victim.customer.hairdo
  toward = figure.toward_patch(hairdo)
  pose = act(victim, number)
  var frame = Canvas(figure.facing_across_patch(hairdo))
  figure.draw_restyled(edit frame, victim, pose, (lock, index) => {
    combed(lock, index, toward, progress[number])
  })

  draw_comb(edit frame, pose, hairdo.first)
  head = frame.view.transform_point(pose.skull().at)
  over_patch = frame.view.turn.rotate(toward) * 14
  if number == 6 {
    marks.draw(edit frame, :sparkle, head + vec3(0, 15, 0) + over_patch)
  }

  if number == 7 {
    marks.draw(edit frame, :sparkle, head + vec3(0, 15, 0) - over_patch)
  }

  if number == 9 {
    marks.draw(edit frame, :exclamation, head + vec3(0, 17, 0) + over_patch)
  }

  frame
}

fn act(victim: Victim, number: FrameNumber) -> Pose {
  side = victim.customer.hairdo.first
  toward = figure.toward_patch(victim.customer.hairdo)

  // With the weight spread over his head he can stand straight, until it whips back.
  sag = if number == 9 { 1.15 } else { 0.85 * (1 - progress[number]) }
  var pose = poses.standing(victim.customer.looks.physique, poses.pull_of(victim.lean) * sag)
  pose.put_hands_on_hips()
  match number {
    0 => {
      pose.reach(side, vec3(9, 3, 5))
      pose.face = Face { mouth: :smile, gaze: vec3(F32(side.sign), 0, 0), worry: -1 }
    }
    1..=5 => {
      angle = mix(-20, 70, progress[number]).to_radians()
      over = (toward * angle.sin() + vec3(0, angle.cos(), 0)) * 16
      nearer_to_us = vec3(toward.z.abs() * F32(side.sign), 0, toward.x.abs()) * 5
      pose.reach_overhead(side, over + nearer_to_us)
      pose.face = Face { mouth: :gritted, gaze: vec3(0, 1, 0), worry: -1 }
    }
    6 | 7 => {
      pose.reach(side, vec3(11, F32(number - 3), 3))
      pose.face = Face { eyes: :shut, mouth: :smile }
    }
    8 => {
      pose.reach(side, vec3(11, 2, 3))
      pose.face = Face { gaze: vec3(0, 1, 0), worry: 1 }
    }
    9 => {
      for arm in Side.all { pose.reach(arm, vec3(12, 6, 3)) }
      pose.flop = toward * -4
      pose.face = Face { eyes: :popping, mouth: :gasp, worry: 1 }
    }
    10 | 11 => {
      for arm in Side.all {
        pose.reach(arm, vec3(5, if number == 10 { -4 } else { -10 }, 3))
      }

      pose.flop = toward * if number == 10 { 4 } else { -1 }
      pose.face = Face { mouth: :frown, worry: 1 }
    }
  }

  pose
}

// Where a puff is when its lock is `amount` of the way to lying over the skull. The locks end up in
// four thin lanes, which hide very little. They swing around the head, and so never pass through
// it.
fn combed(lock: Lock, index: Int, toward: Vec3, amount: F32) -> Ball {
  puff = figure.ball_of(lock.puffs[index])
  if amount == 0 { return puff }
  axis = vec3(toward.z.abs(), 0, toward.x.abs())
  root = in_pixels(lock.root)
  along = F32(index) / F32(lock.puffs.size - 1)

  // A lock goes as far as its length allows, but stops short of his eyes and of the other ear.
  start = angle_over(root, toward)
  limit: F32 = if toward.z > 0 { 0.95 } else { 1.5 }
  end = max(min(start + F32(lock.puffs.size - 2) * 0.15, limit), start)
  lane = F32(lock.root.up.floor_mod(4)) * 4 - 6
  sideways = mix(root.dot(axis), lane, min(F32(index) / 8, 1))
  height = root.length() + min(F32(index) * 0.6, 1.2)
  on_skull = max(height * height - sideways * sideways, 0).sqrt()

  angle = mix(angle_over(puff.at, toward), mix(start, end, along), amount)
  distance = mix((puff.at - axis * puff.at.dot(axis)).length(), on_skull, amount * amount)
  Ball {
    at: (toward * angle.sin() + vec3(0, angle.cos(), 0)) * distance
      + axis * mix(puff.at.dot(axis), sideways, amount),
    radius: mix(puff.radius, mix(1.8, 0.9, along.sqrt()), amount),
  }
}

// The angle from the top of the head, which grows toward the bare patch.
fn angle_over(at: Vec3, toward: Vec3) -> F32 { at.dot(toward).atan2(at.y) }

fn draw_comb(edit frame: Canvas, pose: Pose, side: Side) {
  hand = frame.view.transform_point(pose.hands[Int(side)])
  marks.stroke(edit frame, hand, [vec3(-5, 3, 0), vec3(5, 3, 0)], :white, radius: 0.6)
  for tooth in 0..6 {
    x = F32(tooth * 2 - 5)
    marks.stroke(edit frame, hand, [vec3(x, 3, 0), vec3(x, 0, 0)], :white)
  }
}
