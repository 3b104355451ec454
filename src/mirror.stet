// He opens his eyes, admires his good side, and then sees the other. The mirror can't take it.
// An uncut man has two good sides, and goes on admiring them.
import math { tau }
import shading { Vec3, vec3 }
import ./canvas { Canvas, Dab }
import ./customer { Victim }
import ./face { Face }
import ./figure
import ./hair { Side }
import ./marks
import ./pose as poses { FrameNumber, Pose }
import ./space { Place, nearest_int, tip, yaw }

// Half the width and height of the glass.
const glass = vec3(17, 24, 1)

pub fn draw(victim: Victim, number: FrameNumber) -> Canvas {
  // The mirror stands on his shaved side, since his hair hangs over the other.
  toward = F32(victim.customer.hairdo.first.sign)
  pose = act(victim, number)
  var frame = Canvas(toward * 35), seen_by_mirror = Canvas(toward * 10)
  draw_actor(edit frame, victim, pose, number)
  draw_actor(edit seen_by_mirror, victim, pose, number)

  at_rest = poses.standing(pose.physique, poses.pull_of(victim.lean) * 0.7)
  in_view = seen_by_mirror.view.transform_point(at_rest.skull().at) + vec3(-toward * 3, 4, 0)
  middle = vec3(toward * 41, in_view.y.round(), -50)
  draw_glass(edit frame, middle, seen_by_mirror, in_view)
  draw_stand(edit frame, middle)
  if is_uncut(victim) { return frame }

  if number >= 6 { draw_crack(edit frame, middle) }
  if number is 5 | 6 {
    marks.draw(edit frame, :exclamation, vec3(toward * 14, middle.y + 22, 0))
  }

  frame
}

fn is_uncut(victim: Victim) -> Bool { victim.haircut.shaved.is_empty() }

fn act(victim: Victim, number: FrameNumber) -> Pose {
  if is_uncut(victim) and number >= 4 { return preen(victim, number) }

  bare = victim.customer.hairdo.first
  sign = F32(bare.sign)
  sag: F32 = if number < 5 { 0.55 } else if number == 5 { 0.3 } else { 0.45 + F32(number) * 0.04 }
  var pose = poses.standing(victim.customer.looks.physique, poses.pull_of(victim.lean) * sag)
  match number {
    0 | 1 => {
      pose.put_hands_on_hips()
      pose.head = pose.head.times(tip(0, -4 - F32(number) * 6))
      pose.face = Face { eyes: :shut, mouth: :smile }
    }
    2 | 3 => {
      pose.put_hands_on_hips()
      pose.head = pose.head.times(yaw(sign * F32(number - 1) * 14))
      pose.face = Face { mouth: :smile, gaze: vec3(-sign * F32(number - 2), 0, 0) }
    }
    4 => {
      pose.head = pose.head.times(yaw(-sign * 30))
      pose.face = Face { gaze: vec3(sign, 0.4, 0) }
    }
    5 | 6 => {
      pose.hips.at.y += if number == 5 { 2.5 } else { -2 }
      pose.flop = vec3(0, if number == 5 { 4 } else { -3 }, 0)
      pose.face = Face { eyes: :popping, mouth: :gasp, worry: 1 }
      for side in Side.all {
        pose.reach(side, vec3(10, if number == 5 { 9 } else { 3 }, 3))
      }
    }
    7 | 8 => {
      pose.reach_overhead(bare, vec3(sign * 7, if number == 7 { 14 } else { 9.5 }, 2))
      pose.face = Face { mouth: :gritted, gaze: vec3(sign * 0.6, 1, 0), worry: 1 }
    }
    9..=11 => {
      pose.hips.at.y -= F32(number % 2)
      pose.face = Face { mouth: :frown, gaze: vec3(0, -0.6, 0), worry: 1.4 }
    }
  }

  pose
}

// He finds the other side just as good, plumps up his hair, and presents it to the mirror.
fn preen(victim: Victim, number: FrameNumber) -> Pose {
  near = victim.customer.hairdo.first
  sign = F32(near.sign)
  beat = F32(number % 2)
  var pose = poses.standing(victim.customer.looks.physique, poses.pull_of(victim.lean) * 0.55)
  pose.put_hands_on_hips()
  if number < 6 {
    pose.head = pose.head.times(yaw(-sign * (6 + beat * 24)))
    pose.face = Face { mouth: :smile, gaze: vec3(sign, 0, 0) }
  } else if number < 10 {
    for side in Side.all {
      pose.hands[Int(side)] =
        pose.skull().transform_point(vec3(F32(side.sign) * 14, beat * 4 - 6, 3))
    }

    pose.flop = vec3(0, beat * 2.5, 0)
    pose.face = Face { eyes: :shut, mouth: :smile }
  } else {
    pose.reach(near, vec3(10, beat * 5 - 2, 3))
    pose.head = pose.head.times(yaw(sign * beat * 14))
    pose.face = Face { mouth: :smile }
  }

  pose
}

fn draw_actor(edit frame: Canvas, victim: Victim, pose: Pose, number: FrameNumber) {
  figure.draw_victim(edit frame, victim, pose)
  if is_uncut(victim) or number < 9 { return }
  for x in [F32(-5), 5] {
    tear = [face.on_face(x, -2), face.on_face(x, F32(5 - number))]
    frame.line(pose.skull(), tear, :water, radius: 0.9)
  }
}

// Shows what's around `in_view` in `reflected`, flipped as a mirror flips it.
fn draw_glass(edit frame: Canvas, middle: Vec3, reflected: Canvas, in_view: Vec3) {
  (column, row) = canvas.pixel_of(middle)
  (seen_column, seen_row) = canvas.pixel_of(in_view)
  (wide, tall) = (nearest_int(glass.x), nearest_int(glass.y))
  for down in -tall..=tall {
    for across in -wide..=wide {
      if vec3(F32(across), F32(down), 0).over(glass).length() > 1 { continue }
      glint: F32 = if (across + down).floor_mod(19) < 4 { 1 } else { 0.7 }
      dab = reflected.at(seen_column - across, seen_row + down)
        else Dab { ink: :glass, depth: -50, light: glint }
      frame.put(column + across, row + down, Dab { ..dab, depth: dab.depth - 100 })
    }
  }
}

fn draw_stand(edit frame: Canvas, middle: Vec3) {
  rim = List.filled_by(41, i => {
    middle + Vec3.of(shading.direction(F32(tau) * F32(i) / 40), 0).times(glass)
  })

  frame.line(frame.screen(), rim, :yellow, radius: 1.3)
  for side in Side.all {
    top = middle + vec3(F32(side.sign) * 8, -21.5, 0)
    foot = vec3(middle.x + F32(side.sign) * 13, 1, middle.z)
    frame.line(frame.screen(), [top, foot], :yellow, radius: 1)
  }
}

// It runs in from the rim, and forks.
fn draw_crack(edit frame: Canvas, middle: Vec3) {
  place = frame.screen().times(Place { ..Place.identity(), at: middle })
  fork = vec3(3, 12, 0)
  frame.line(place, [vec3(7, 21, 0), vec3(3, 17, 0), vec3(6, 15, 0), fork, vec3(-6, 9, 0)], :white)
  frame.line(place, [fork, vec3(9, 7, 0), vec3(8, 3, 0), vec3(13, -3, 0)], :white)
}
