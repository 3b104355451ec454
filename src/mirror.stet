// He opens his eyes, admires his good side, and then sees the other. The mirror can't take it.
// An uncut man has two good sides, and goes on admiring them.
import math { tau }
import shading { Vec3, vec3 }
import ./canvas { Canvas, Dab }
import ./customer { Victim }
import ./face { Face }
import ./figure
import ./hair { Side }
import ./marks
import ./pose as poses { FrameNumber, Pose }
import ./space { Place, nearest_int, tip, yaw }

// What he's doing in a frame, and what's drawn besides him and the mirror.
table Beat   | has_alarm: Bool | has_crack: Bool | has_tears: Bool {
  waiting    | false           | false           | false
  admiring   | false           | false           | false
  turning    | false           | false           | false
  plumping   | false           | false           | false
  presenting | false           | false           | false
  noticing   | false           | false           | false
  jumping    | true            | false           | false
  landing    | true            | true            | false
  feeling    | false           | true            | false
  weeping    | false           | true            | true
}

// Both stories begin alike, and part when he looks at his other side.
table beat_at(is_uncut: Bool, number: FrameNumber) -> Beat {
  _     | 0..=1   => :waiting
  _     | 2..=3   => :admiring
  true  | 4..=5   => :turning
  true  | 6..=9   => :plumping
  true  | 10..=11 => :presenting
  false | 4       => :noticing
  false | 5       => :jumping
  false | 6       => :landing
  false | 7..=8   => :feeling
  false | 9..=11  => :weeping
}

// Half the width and height of the glass.
const glass = vec3(17, 24, 1)

// The mirror stands further back than his hair reaches, so that it never hides any of him.
const mirror_depth: F32 = -50

// What's in the glass is moved this far back, which puts even its nearest part behind the rim and
// the crack.
const reflection_setback = -2 * mirror_depth

pub fn draw(victim: Victim, number: FrameNumber) -> Canvas {
  // The mirror stands on the side where the clippers start, since his hair hangs over the other.
  toward = F32(victim.customer.hairdo.first.sign)
  beat = beat_at(victim.is_uncut(), number)
  pose = act(victim, beat, number)
  var frame = Canvas(toward * 35), seen_by_mirror = Canvas(toward * 10)
  figure.draw_victim(edit frame, victim, pose)
  figure.draw_victim(edit seen_by_mirror, victim, pose)
  if beat.has_tears {
    draw_tears(edit frame, pose, number)
    draw_tears(edit seen_by_mirror, pose, number)
  }

  at_rest = poses.standing(pose.physique, poses.pull_of(victim.lean) * 0.7)
  in_view = seen_by_mirror.view.transform_point(at_rest.skull().at) + vec3(-toward * 3, 4, 0)
  middle = vec3(toward * 41, in_view.y.round(), mirror_depth)
  draw_glass(edit frame, middle, seen_by_mirror, in_view)
  draw_stand(edit frame, middle)
  if beat.has_crack { draw_crack(edit frame, middle) }
  if beat.has_alarm {
    marks.draw(edit frame, :exclamation, vec3(toward * 14, middle.y + 22, 0))
  }

  frame
}

fn act(victim: Victim, beat: Beat, number: FrameNumber) -> Pose {
  near = victim.customer.hairdo.first  // His side that's toward the mirror.
  sign = F32(near.sign)
  tick = F32(number % 2)  // He moves to and fro, from even frames to odd ones.
  pull = poses.pull_of(victim.lean) * sag(beat, number)
  var pose = poses.standing(victim.customer.looks.physique, pull)
  match beat {
    :waiting => {
      pose.put_hands_on_hips()
      pose.head = pose.head.times(tip(0, -4 - tick * 6))
      pose.face = Face { eyes: :shut, mouth: :smile }
    }
    :admiring => {
      pose.put_hands_on_hips()
      pose.head = pose.head.times(yaw(sign * (1 + tick) * 14))
      pose.face = Face { mouth: :smile, gaze: vec3(-sign * tick, 0, 0) }
    }

    // An uncut man finds the other side just as good, plumps up his hair, and presents it.
    :turning => {
      pose.put_hands_on_hips()
      pose.head = pose.head.times(yaw(-sign * (6 + tick * 24)))
      pose.face = Face { mouth: :smile, gaze: vec3(sign, 0, 0) }
    }
    :plumping => {
      for side in Side.all {
        pose.hands[Int(side)] =
          pose.skull().transform_point(vec3(F32(side.sign) * 14, tick * 4 - 6, 3))
      }

      pose.flop = vec3(0, tick * 2.5, 0)
      pose.face = Face { eyes: :shut, mouth: :smile }
    }
    :presenting => {
      pose.put_hands_on_hips()
      pose.reach(near, vec3(10, tick * 5 - 2, 3))
      pose.head = pose.head.times(yaw(sign * tick * 14))
      pose.face = Face { mouth: :smile }
    }

    // Any other man notices the shaved patch, jumps, feels for his hair, and weeps.
    :noticing => {
      pose.head = pose.head.times(yaw(-sign * 30))
      pose.face = Face { gaze: vec3(sign, 0.4, 0) }
    }
    :jumping => startle(edit pose, hips: 2.5, hair: 4, hands: 9)
    :landing => startle(edit pose, hips: -2, hair: -3, hands: 3)
    :feeling => {
      pose.reach_overhead(near, vec3(sign * 7, 9.5 + tick * 4.5, 2))
      pose.face = Face { mouth: :gritted, gaze: vec3(sign * 0.6, 1, 0), worry: 1 }
    }
    :weeping => {
      pose.hips.at.y -= tick
      pose.face = Face { mouth: :frown, gaze: vec3(0, -0.6, 0), worry: 1.4 }
    }
  }

  pose
}

// How much of his hair's pull he gives in to. The shock straightens him, and then he slowly sinks.
fn sag(beat: Beat, number: FrameNumber) -> F32 {
  match beat {
    :waiting | :admiring | :turning | :plumping | :presenting | :noticing => 0.55
    :jumping => 0.3
    :landing | :feeling | :weeping => 0.45 + F32(number) * 0.04
  }
}

// Each number is how far that part of him flies up.
fn startle(edit pose: Pose, hips: F32, hair: F32, hands: F32) {
  pose.hips.at.y += hips
  pose.flop = vec3(0, hair, 0)
  pose.face = Face { eyes: :popping, mouth: :gasp, worry: 1 }
  for side in Side.all { pose.reach(side, vec3(10, hands, 3)) }
}

// They run a pixel further down his cheeks in each frame.
fn draw_tears(edit frame: Canvas, pose: Pose, number: FrameNumber) {
  for x in [F32(-5), 5] {
    tear = [face.on_face(x, -2), face.on_face(x, F32(5 - number))]
    frame.line(pose.skull(), tear, :water, radius: 0.9)
  }
}

// Shows what's around `in_view` in `reflected`, flipped as a mirror flips it.
fn draw_glass(edit frame: Canvas, middle: Vec3, reflected: Canvas, in_view: Vec3) {
  (column, row) = canvas.pixel_of(middle)
  (seen_column, seen_row) = canvas.pixel_of(in_view)
  (wide, tall) = (nearest_int(glass.x), nearest_int(glass.y))
  for down in -tall..=tall {
    for across in -wide..=wide {
      if vec3(F32(across), F32(down), 0).over(glass).length() > 1 { continue }
      glint: F32 = if (across + down).floor_mod(19) < 4 { 1 } else { 0.7 }

      // Bare glass is as far behind his reflection as the mirror is behind him.
      dab = reflected.at(seen_column - across, seen_row + down)
        else Dab { ink: :glass, depth: mirror_depth, light: glint }
      frame.put(column + across, row + down, Dab { ..dab, depth: dab.depth - reflection_setback })
    }
  }
}

fn draw_stand(edit frame: Canvas, middle: Vec3) {
  rim = List.filled_by(41, i => {
    middle + Vec3.of(shading.direction(F32(tau) * F32(i) / 40), 0).times(glass)
  })

  frame.line(frame.screen(), rim, :yellow, radius: 1.3)
  for side in Side.all {
    top = middle + vec3(F32(side.sign) * 8, -21.5, 0)
    foot = vec3(middle.x + F32(side.sign) * 13, 1, middle.z)
    frame.line(frame.screen(), [top, foot], :yellow, radius: 1)
  }
}

// It runs in from the rim, and forks.
fn draw_crack(edit frame: Canvas, middle: Vec3) {
  place = frame.screen().times(Place { ..Place.identity(), at: middle })
  fork = vec3(3, 12, 0)
  frame.line(place, [vec3(7, 21, 0), vec3(3, 17, 0), vec3(6, 15, 0), fork, vec3(-6, 9, 0)], :white)
  frame.line(place, [fork, vec3(9, 7, 0), vec3(8, 3, 0), vec3(13, -3, 0)], :white)
}
