// Puts flesh, clothes and hair on a pose.
import shading { Vec3, vec3 }
import ./canvas { Canvas }
import ./customer { Looks, Victim }
import ./face
import ./hair { Haircut, Hairdo, Lock, Puff, Side }
import ./pose { Foot, Pose }
import ./space { Place }
import ./styles { head_radius, in_pixels }

// A puff of hair, in pixels from the middle of the head.
pub data Ball { at: Vec3, radius: F32 }

pub fn ball_of(puff: Puff) -> Ball {
  Ball { at: in_pixels(puff.at), radius: F32(puff.radius) / 10 }
}

// The way from the last of the hair to where the clippers started.
pub fn toward_patch(hairdo: Hairdo) -> Vec3 {
  match hairdo.route {
    :ear_to_ear => vec3(F32(hairdo.first.sign), 0, 0)
    :brow_to_nape => vec3(0, 0, 1)
    :nape_to_brow => vec3(0, 0, -1)
  }
}

// The way to face, in degrees, so that the hair and the patch are side by side on the screen.
pub fn facing_across_patch(hairdo: Hairdo) -> F32 {
  if hairdo.route == :ear_to_ear { 0 } else { F32(hairdo.first.sign) * -55 }
}

pub fn draw_victim(edit frame: Canvas, victim: Victim, pose: Pose) {
  draw_restyled(edit frame, victim, pose, (lock, index) => ball_of(lock.puffs[index]))
}

// `restyle` is given a lock and the index of one of its puffs, and says where that puff goes.
pub fn draw_restyled(
  edit frame: Canvas,
  victim: Victim,
  pose: Pose,
  restyle: fn(Lock, Int) -> Ball,
) {
  draw_body(edit frame, victim.customer.looks, pose)
  draw_towel(edit frame, pose)
  draw_hair(edit frame, victim.haircut, pose, restyle)
}

pub fn draw_body(edit frame: Canvas, looks: Looks, pose: Pose) {
  shape = pose.physique
  belly = pose.hips.transform_point(vec3(0, shape.belly * 0.55, shape.belly * 0.12))
  chest = pose.hips.transform_point(vec3(0, shape.back - shape.chest * 0.85, 0))
  frame.rod(belly, chest, shape.belly, shape.chest, :shirt)
  frame.stain(pose.hips, :shirt, :trousers, point => point.y < 2.5)
  if looks.has_stripes {
    frame.stain(pose.hips, :shirt, :white, point => shading.modulo(point.y, 4) < 1.4)
  }

  face.draw(edit frame, pose.skull(), looks, pose.face)
  for side in Side.all {
    draw_leg(edit frame, pose, side)
    draw_arm(edit frame, pose, side)
  }
}

fn draw_leg(edit frame: Canvas, pose: Pose, side: Side) {
  hip = pose.hip(side)
  ankle = draw_shoe(edit frame, pose.feet[Int(side)], side)
  knee = joint(hip, ankle, pose.physique.legs - 3, vec3(F32(side.sign) * 0.35, 0, 1))
  girth = pose.physique.limbs
  frame.rod(hip, knee, girth + 0.7, girth, :trousers)
  frame.rod(knee, ankle, girth, 1.6, :trousers)
}

// Returns where the ankle is. However the shoe tilts, its lower end stays at the foot's height.
fn draw_shoe(edit frame: Canvas, foot: Foot, side: Side) -> Vec3 {
  angle = foot.toes_up.to_radians()
  sole = vec3(F32(side.sign) * 0.4, angle.sin(), angle.cos()) * 4.5
  heel = foot.at + vec3(0, 2 + max(-sole.y, 0), -1)
  frame.rod(heel, heel + sole, 2, 2, :leather)
  heel + vec3(0, 2, 0)
}

fn draw_arm(edit frame: Canvas, pose: Pose, side: Side) {
  shoulder = pose.shoulder(side)
  hand = pose.hands[Int(side)]
  elbow = pose.elbows[Int(side)]
    else joint(shoulder, hand, 7 + pose.physique.back * 0.5, vec3(F32(side.sign), -0.4, -0.5))
  girth = pose.physique.limbs
  frame.rod(shoulder, elbow, girth + 0.3, girth, :shirt)
  frame.rod(elbow, hand, girth * 0.8, 1.4, :skin)
  frame.ball(hand, 2.3, :skin)
}

// The knee or elbow of a limb that bends toward `bend`. A limb that's too short stretches.
fn joint(from: Vec3, to: Vec3, length: F32, bend: Vec3) -> Vec3 {
  along = (to - from).normalize_or_zero()
  across = (bend - along * bend.dot(along)).normalize_or_zero()
  slack = max(length * length - (to - from).length_squared(), 0)
  from.mix(to, 0.5) + across * slack.sqrt() / 2
}

// It hangs over his left shoulder, so that he's lopsided even before the first cut or after the
// last.
fn draw_towel(edit frame: Canvas, pose: Pose) {
  (top, girth) = (pose.physique.back, pose.physique.chest)
  widest = max(girth, pose.physique.belly)  // The ends lie on a big belly, and not inside it.
  for x in [girth * 0.45, girth * 0.45 + 1.5] {
    towel = [
      vec3(x, top - 8, widest),
      vec3(x, top - 2.5, girth * 0.7),
      vec3(x, top, 0),
      vec3(x, top - 2.5, -girth * 0.7),
      vec3(x, top - 9, -widest),
    ]

    frame.line(pose.hips, towel, :white, radius: 1.3)
  }
}

fn draw_hair(edit frame: Canvas, haircut: Haircut, pose: Pose, restyle: fn(Lock, Int) -> Ball) {
  skull = pose.skull()
  draw_stubble(edit frame, haircut, skull)
  for lock in haircut.remaining {
    // A lock's streak depends on its root alone, so that it keeps it as the others are shaved.
    streak = shading.random(lock.root.left * 1000 + lock.root.forward) * 0.5 - 0.25
    var thread = List<Vec3>()
    for index in 0..lock.puffs.size {
      puff = restyle(lock, index)
      at = swung(puff.at, pose)
      frame.ball(skull.transform_point(at), puff.radius, :hair, streak)
      thread.push(at)
    }

    // A thread through the puffs keeps the lock whole where it's thin or stretched.
    frame.line(skull, thread, :hair)
  }
}

fn draw_stubble(edit frame: Canvas, haircut: Haircut, skull: Place) {
  roots = haircut.shaved.map(lock => in_pixels(lock.root))
  frame.stain(skull, :skin, :stubble, point => {
    point.length() < head_radius + 0.1 and roots.any(root => (root - point).length_squared() < 5)
  })
}

// Where a point of the hair has swung to. The roots stay put, and the ends go furthest.
fn swung(at: Vec3, pose: Pose) -> Vec3 {
  looseness = max(at.length() - head_radius, 0) / 20
  at + pose.flop * (looseness * looseness)
}
