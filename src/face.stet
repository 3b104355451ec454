// A head, and the look on it.
import shading { Vec3, vec3 }
import ./canvas { Canvas }
import ./customer { Looks }
import ./hair { Side }
import ./space { Place }
import ./styles { head_radius }

pub type Eyes = open | shut | popping
pub type Mouth = flat | smile | frown | gasp | gritted

pub data Face {
  eyes: Eyes = :open,
  mouth: Mouth = :flat,
  gaze: Vec3 = space.origin,  // up to 1 in each of the head's own directions
  worry: F32 = 0,             // 1 raises the middle of the brows, and -1 scowls
}

pub fn draw(edit frame: Canvas, skull: Place, looks: Looks, face: Face) {
  frame.ball(skull.at, head_radius, :skin, sheen: 0.04)
  for side in Side.all {
    sign = F32(side.sign)
    frame.ball(skull.transform_point(vec3(sign * 10, -1.8, 0)), 2.2, :skin)
    draw_eye(edit frame, skull, sign, face)
    if looks.has_moustache {
      whiskers = [vec3(sign, -4.2, 9.8), vec3(sign * 4, -4.6, 8.8), vec3(sign * 6.5, -3.2, 8)]
      frame.line(skull, whiskers, :hair, radius: 1.1)
    }
  }

  draw_mouth(edit frame, skull, face.mouth)
  bridge = skull.transform_point(vec3(0, -1.4, 9.4))
  tip = skull.transform_point(vec3(0, -2.2, 9.8 + looks.nose.length))
  frame.rod(bridge, tip, 1.4, looks.nose.radius, :nose)
}

// The point of the face that's `x` to his left of its middle, and `y` above it.
pub fn on_face(x: F32, y: F32) -> Vec3 { vec3(x, y, (10.4 * 10.4 - x * x - y * y).sqrt()) }

fn draw_eye(edit frame: Canvas, skull: Place, sign: F32, face: Face) {
  if face.eyes == :shut {
    lid = [on_face(sign * 2.2, 0.4), on_face(sign * 3.9, 1.6), on_face(sign * 5.6, 0.4)]
    frame.line(skull, lid, :charcoal)
    return
  }

  radius: F32 = if face.eyes == :popping { 3.4 } else { 2.6 }
  middle = vec3(sign * 3.6, 1, 8.2)
  looking = (vec3(0, 0, 1) + face.gaze * 0.5).normalize_or_zero()
  frame.ball(skull.transform_point(middle), radius, :white)
  frame.ball(skull.transform_point(middle + looking * (radius - 0.3)), 1.05, :charcoal)
  brow = radius + 1.9
  frame.line(
    skull,
    [on_face(sign * 2, brow + face.worry * 0.8), on_face(sign * 5.8, brow - 0.4 - face.worry)],
    :charcoal,
  )
}

fn draw_mouth(edit frame: Canvas, skull: Place, mouth: Mouth) {
  match mouth {
    :flat => draw_lips(edit frame, skull, corners: -6, middle: -6)
    :smile => draw_lips(edit frame, skull, corners: -4.6, middle: -6.6)
    :frown => draw_lips(edit frame, skull, corners: -7, middle: -5.6)
    :gasp => frame.line(skull, [vec3(0, -5.6, 7.2), vec3(0, -7.6, 6)], :charcoal, radius: 2.2)
    :gritted => {
      frame.line(skull, [vec3(-3, -6, 7), vec3(0, -6, 7.5), vec3(3, -6, 7)], :charcoal, radius: 1.7)
      frame.line(skull, [vec3(-3, -6.3, 8.6), vec3(0, -6.3, 9.4), vec3(3, -6.3, 8.6)], :white, 0.7)
    }
  }
}

fn draw_lips(edit frame: Canvas, skull: Place, corners: F32, middle: F32) {
  lips = [
    on_face(-3.8, corners),
    on_face(-1.5, middle),
    on_face(1.5, middle),
    on_face(3.8, corners),
  ]
  frame.line(skull, lips, :charcoal)
}
