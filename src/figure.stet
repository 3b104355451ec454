// Puts flesh, clothes and hair on a pose.
import shading { Vec3, vec3 }
import ./canvas { Canvas }
import ./customer { Looks, Victim }
import ./face
import ./hair { Haircut, Side }
import ./pose { Foot, Pose }
import ./space { Place }
import ./styles { head_radius, in_pixels }

pub fn draw_victim(edit frame: Canvas, victim: Victim, pose: Pose) {
  draw_body(edit frame, victim.customer.looks, pose)
  draw_towel(edit frame, pose)
  draw_hair(edit frame, victim.haircut, pose)
}

pub fn draw_body(edit frame: Canvas, looks: Looks, pose: Pose) {
  shape = pose.physique
  belly = pose.hips.transform_point(vec3(0, shape.belly * 0.55, shape.belly * 0.12))
  chest = pose.hips.transform_point(vec3(0, shape.back - shape.chest * 0.85, 0))
  frame.rod(belly, chest, shape.belly, shape.chest, :shirt)
  frame.stain(pose.hips, :shirt, :trousers, point => point.y < 2.5)
  if looks.has_stripes {
    frame.stain(pose.hips, :shirt, :white, point => shading.modulo(point.y, 4) < 1.4)
  }

  face.draw(edit frame, pose.skull(), looks, pose.face)
  for side in Side.all {
    draw_leg(edit frame, pose, side)
    draw_arm(edit frame, pose, side)
  }
}

fn draw_leg(edit frame: Canvas, pose: Pose, side: Side) {
  hip = pose.hip(side)
  ankle = draw_shoe(edit frame, pose.feet[Int(side)], side)
  knee = joint(hip, ankle, pose.physique.legs - 3, vec3(F32(side.sign) * 0.35, 0, 1))
  girth = pose.physique.limbs
  frame.rod(hip, knee, girth + 0.7, girth, :trousers)
  frame.rod(knee, ankle, girth, 1.6, :trousers)
}

// Returns where the ankle is. However the shoe tilts, its lower end stays at the foot's height.
fn draw_shoe(edit frame: Canvas, foot: Foot, side: Side) -> Vec3 {
  angle = foot.toes_up.to_radians()
  sole = vec3(F32(side.sign) * 0.4, angle.sin(), angle.cos()) * 4.5
  heel = foot.at + vec3(0, 2 + max(-sole.y, 0), -1)
  frame.rod(heel, heel + sole, 2, 2, :leather)
  heel + vec3(0, 2, 0)
}

fn draw_arm(edit frame: Canvas, pose: Pose, side: Side) {
  shoulder = pose.shoulder(side)
  hand = pose.hands[Int(side)]
  elbow = pose.elbows[Int(side)]
    else joint(shoulder, hand, 7 + pose.physique.back * 0.5, vec3(F32(side.sign), -0.4, -0.5))
  girth = pose.physique.limbs
  frame.rod(shoulder, elbow, girth + 0.3, girth, :shirt)
  frame.rod(elbow, hand, girth * 0.8, 1.4, :skin)
  frame.ball(hand, 2.3, :skin)
}

// The knee or elbow of a limb that bends toward `bend`. A limb that's too short stretches.
fn joint(from: Vec3, to: Vec3, length: F32, bend: Vec3) -> Vec3 {
  along = (to - from).normalize_or_zero()
  across = (bend - along * bend.dot(along)).normalize_or_zero()
  slack = max(length * length - (to - from).length_squared(), 0)
  from.mix(to, 0.5) + across * slack.sqrt() / 2
}

// It hangs over his left shoulder, so that he's lopsided even before the first cut or after the
// last.
fn draw_towel(edit frame: Canvas, pose: Pose) {
  (top, girth) = (pose.physique.back, pose.physique.chest)
  for x in [girth * 0.45, girth * 0.45 + 1.5] {
    towel = [
      vec3(x, top - 8, girth),
      vec3(x, top - 2.5, girth * 0.7),
      vec3(x, top, 0),
      vec3(x, top - 2.5, -girth * 0.7),
      vec3(x, top - 9, -girth),
    ]

    frame.line(pose.hips, towel, :white, radius: 1.3)
  }
}

fn draw_hair(edit frame: Canvas, haircut: Haircut, pose: Pose) {
  skull = pose.skull()
  draw_stubble(edit frame, haircut, skull)
  for lock in haircut.remaining {
    // A lock's streak depends on its root alone, so that it keeps it as the others are shaved.
    streak = shading.random(lock.root.left * 1000 + lock.root.forward) * 0.5 - 0.25
    for puff in lock.puffs {
      at = skull.transform_point(swung(in_pixels(puff.at), pose))
      frame.ball(at, F32(puff.radius) / 10, :hair, streak)
    }
  }
}

fn draw_stubble(edit frame: Canvas, haircut: Haircut, skull: Place) {
  roots = haircut.shaved.map(lock => in_pixels(lock.root))
  frame.stain(skull, :skin, :stubble, point => {
    point.length() < head_radius + 0.1 and roots.any(root => (root - point).length_squared() < 5)
  })
}

// Where a point of the hair has swung to. The roots stay put, and the ends go furthest.
pub fn swung(at: Vec3, pose: Pose) -> Vec3 {
  looseness = max(at.length() - head_radius, 0) / 20
  at + pose.flop * (looseness * looseness)
}
