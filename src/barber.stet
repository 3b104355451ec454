// The barber shakes the dead clippers, listens to them, and shakes them some more. The customer's
// hair lies at his feet.
import shading { Vec3, vec3 }
import ./canvas { Canvas }
import ./customer { Colours, Looks, Victim }
import ./face { Face }
import ./figure
import ./hair { Lock, Side }
import ./marks
import ./pose as poses { FrameNumber, Pose }
import ./space { Place, curve, tip }

// It's always the same barber. The colour for hair is the customer's, for the heap on the ground.
pub fn looks(victim: Victim) -> Looks {
  Looks {
    physique: :pear,
    nose: :bulb,
    hat: :boater,
    has_moustache: false,
    has_stripes: false,
    colours: Colours {
      ..victim.customer.looks.colours,
      skin: 0xdca67e,
      shirt: 0xdfe8ea,
      trousers: 0x7f9cc9,
    },
  }
}

pub fn draw(victim: Victim, number: FrameNumber) -> Canvas {
  var frame = Canvas(0)
  (pose, tilt) = act(number)
  figure.draw_body(edit frame, looks(victim), pose)
  draw_finery(edit frame, pose)
  draw_pole(edit frame)
  draw_sweepings(edit frame, victim.haircut.shaved)

  hand = pose.hands[Int(Side.left)]
  draw_clippers(edit frame, Place { turn: tip(tilt, 0), at: hand })
  if is_shaking(number) { marks.draw(edit frame, :shaking, hand + vec3(0, 7, 0)) }
  if number is 7 | 8 {
    marks.draw(edit frame, :question, pose.skull().at + vec3(-13, 16, 0))
  }

  frame
}

fn is_shaking(number: FrameNumber) -> Bool { number < 6 or number >= 10 }

// Also returns how far the clippers tilt, in degrees.
fn act(number: FrameNumber) -> (Pose, F32) {
  beat: F32 = if number % 2 == 0 { 1 } else { -1 }
  var pose = poses.standing(:pear, vec3(if is_shaking(number) { beat * 0.12 } else { 0.25 }, 0, 0))
  pose.put_hands_on_hips()
  if is_shaking(number) {
    fury = F32((number + 2) % 12) / 7
    pose.hips.at.y += beat * fury - 1
    pose.reach(:left, vec3(10, 3 + beat * (3 + fury * 4), 4))
    if fury > 0.5 { pose.reach(:right, vec3(7, 4 - beat * 4, 4)) }
    pose.face = Face {
      eyes: if fury > 0.8 { :popping } else { :open },
      mouth: :gritted,
      gaze: vec3(1, beat * 0.4, 0),
      worry: -1.3,
    }

    return (pose, 15 - beat * 30)
  }

  if number == 6 or number == 9 {
    pose.reach(:left, vec3(9, -1, 8))
    pose.face = Face {
      mouth: :frown,
      gaze: vec3(1, -0.3, 0),
      worry: if number == 6 { 1 } else { -1 },
    }

    return (pose, -10)
  }

  pose.reach(:left, vec3(9, 3, 3))
  pose.face = Face { gaze: vec3(-beat, 0.7, 0), worry: 0.6 }
  (pose, -12)
}

// His fringe, waxed moustache and bow tie.
fn draw_finery(edit frame: Canvas, pose: Pose) {
  for side in Side.all {
    mirror = vec3(F32(side.sign), 1, 1)
    fringe = [vec3(9, 2.5, -1), vec3(8.5, 4.5, -1), vec3(11, 5.5, -1)]
    whisker = [
      vec3(1, -4, 10),
      vec3(4, -4.4, 9.5),
      vec3(7, -5.5, 9),
      vec3(10, -5.5, 9),
      vec3(12, -3.5, 9),
    ]
    frame.line(pose.skull(), fringe.map(at => at.times(mirror)), :steel, radius: 2.2)
    frame.line(pose.skull(), whisker.map(at => at.times(mirror)), :white, radius: 1.1)
    knot = vec3(0, pose.physique.back - 3, 6.5)
    wing = knot + vec3(3, 0, 0).times(mirror)
    frame.rod(pose.hips.transform_point(knot), pose.hips.transform_point(wing), 0.8, 1.8, :red)
  }
}

fn draw_clippers(edit frame: Canvas, grip: Place) {
  frame.line(grip, [vec3(0, -3, -1), vec3(0, 7, -1)], :red, radius: 2.5)
  frame.line(grip, [vec3(-3, 9.5, 0), vec3(3, 9.5, 0)], :steel, radius: 1.5)
  for x in [F32(-3), 0, 3] { frame.line(grip, [vec3(x, 10, 0), vec3(x, 13, 0)], :white) }

  // The cord hangs down to a socket in the street.
  start = grip.transform_point(vec3(0, -5, -1))
  socket = vec3(44, 9, -1)
  cord = List.filled_by(13, i => curve(start, vec3(start.x + 4, -6, -1), socket, F32(i) / 12))
  frame.line(Place.identity(), cord, :steel)
  frame.rod(vec3(46, 3, 0), vec3(46, 11, 0), 3, 3, :steel)
  frame.line(
    Place.identity(),
    [vec3(47, 11, 4), vec3(45, 8, 4), vec3(47, 8, 4), vec3(45, 4, 4)],
    :charcoal,
  )
}

// It has stopped turning too.
fn draw_pole(edit frame: Canvas) {
  foot = Place { ..Place.identity(), at: vec3(-38, 0, -10) }
  frame.line(foot, [vec3(0, 20, 0), vec3(0, 48, 0)], :white, radius: 3.5)
  frame.stain(foot, :white, :red, point => point.x < 5 and shading.modulo(point.y - point.x, 9) < 4)
  frame.line(
    foot,
    [vec3(-5, 1, 0), vec3(5, 1, 0), vec3(0, 1, 0), vec3(0, 17, 0)],
    :steel,
    radius: 1,
  )
  frame.line(foot, [vec3(0, 53, 1), vec3(0, 53, 1)], :steel, radius: 3)
}

// Each lock that's shaved adds a curl to the heap, which grows outward and upward.
fn draw_sweepings(edit frame: Canvas, shaved: [Lock]) {
  for index, lock in shaved {
    spread = F32(index + 1).sqrt() * 1.2
    across = shading.fract(F32(index) * 0.618034) * 2 - 1
    at = vec3(-22 + across * spread, 2 + (1 - across * across) * spread * 0.8, 12 + across)
    radius: F32 = if lock.puffs.size > 4 { 2 } else { 1.4 }
    frame.ball(at - vec3(0, 2 - radius, 0), radius, :hair, shading.random(index) * 0.6 - 0.4)
  }
}
