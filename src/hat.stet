// He puts on a hat, which settles on top of the hair, creeps down it and drops off the bare side.
import math { tau }
import shading { Vec3, mix, vec3 }
import ./canvas { Canvas, Ink }
import ./customer { Hat, Victim }
import ./face { Face }
import ./figure { Ball }
import ./hair { Side }
import ./pose as poses { FrameNumber, Pose }
import ./space { Place, nearest_int, tip }
import ./styles { head_radius }

// Where the middle of the brim is on the screen, and how many degrees it tips to the right.
data Perch { at: Vec3, tilt: F32 }

// How far it has slid, from frame 2 to frame 9.
const slid: [F32; 8] = [0, 0, 0.06, 0.16, 0.3, 0.5, 0.74, 1]

pub fn draw(victim: Victim, number: FrameNumber) -> Canvas {
  hairdo = victim.customer.hairdo
  var frame = Canvas(figure.facing_across_patch(hairdo))
  var pose = act(victim, number)
  perch = perch_in(frame.view, victim, pose, number)
  if number <= 2 {
    // He holds it by the brim, or if his hair is too tall for that, he tosses it up.
    skull = pose.skull()
    brim = frame.screen().transform_point(perch.at + vec3(way(frame.view, victim) * 6, 0, 0))
    grip = skull.inverse().transform_point(brim)
    if number == 0 {
      pose.hands[Int(hairdo.first)] = brim
    } else {
      pose.reach_overhead(hairdo.first, grip * min(22 / grip.length(), 1))
    }
  }

  figure.draw_victim(edit frame, victim, pose)
  draw_hat(edit frame, victim.customer.looks.hat, perch)
  frame
}

fn act(victim: Victim, number: FrameNumber) -> Pose {
  toward = figure.toward_patch(victim.customer.hairdo)
  var pose = poses.standing(victim.customer.looks.physique, poses.pull_of(victim.lean) * 0.6)
  pose.put_hands_on_hips()
  pose.face = match number {
    0 => Face { mouth: :smile, gaze: vec3(toward.x, -0.7, 0) }
    1 | 2 => Face { mouth: :gritted, gaze: vec3(0, 1, 0), worry: -1 }
    3..=5 => Face { eyes: :shut, mouth: :smile }
    6 => Face { gaze: vec3(0, 1, 0) }
    7 | 8 => Face { mouth: :gritted, gaze: vec3(toward.x * 0.7, 0.8, 0), worry: 1 }
    9 | 10 => Face { eyes: :popping, mouth: :gasp, gaze: vec3(toward.x, 0, 0), worry: 1 }
    11 => Face { mouth: :frown, gaze: vec3(toward.x * 0.6, -1, 0), worry: 1.4 }
  }

  for side in Side.all {
    if number is 9 | 10 {
      pose.reach(side, vec3(10, if number == 9 { -3 } else { 3 }, 5))
    }

    if number == 11 { pose.reach(side, vec3(2, -12, 2)) }
  }

  pose
}

// 1 if the hat slides to the right of the screen, and -1 if it slides to the left.
fn way(view: Place, victim: Victim) -> F32 {
  shading.sign(view.turn.rotate(figure.toward_patch(victim.customer.hairdo)).x)
}

fn perch_in(view: Place, victim: Victim, pose: Pose, number: FrameNumber) -> Perch {
  sign = way(view, victim)
  head = view.transform_point(pose.skull().at)
  balls = silhouette(view, victim, pose)
  path = slope(balls, head, sign)
  edge = point_along(path, 1)
  match number {
    0 => Perch { at: head + vec3(sign * 15, -17, 4), tilt: sign * 10 }
    1 => Perch { at: head + vec3(sign * 15, 10, 4), tilt: sign * -15 }
    2..=9 => {
      part = slid[number - 2]
      fall = point_along(path, min(part + 0.12, 1)) - point_along(path, max(part - 0.12, 0))
      steepness = (-fall.y).atan2(fall.x * sign).to_degrees().clamp(-20, 65)
      Perch {
        at: stops_along(path, balls)[number - 2],
        tilt: sign * mix(steepness * min(0.15 + part * 3, 0.75), 75, part * part),
      }
    }
    10 => Perch { at: vec3(edge.x + sign * 10, edge.y * 0.55 + 4, 0), tilt: sign * 130 }
    11 => Perch { at: vec3(edge.x + sign * 15, 1, 0), tilt: 0 }
  }
}

// His head and each puff of his hair, flattened onto the screen.
fn silhouette(view: Place, victim: Victim, pose: Pose) -> List<Ball> {
  skull = view.times(pose.skull())
  var balls = victim.haircut.remaining.flat_map(lock => lock.puffs.map(figure.ball_of))
  balls.push(Ball { at: space.origin, radius: head_radius })
  balls.map(ball => Ball { ..ball, at: Vec3.of(skull.transform_point(ball.at).xy(), 0) })
}

// The outline of the silhouette as seen from inside his head, from a summit to over the bare ear.
fn slope(balls: [Ball], head: Vec3, sign: F32) -> List<Vec3> {
  outline = List.filled_by(36, i => {
    angle = F32(i * 4 - 60).to_radians()
    ray = shading.vec2(sign * angle.sin(), angle.cos())
    var distance: F32 = 0
    for ball in balls {
      centre = (ball.at - head).xy()
      if ray.cross(centre).abs() < ball.radius + 0.8 {
        distance = max(distance, ray.dot(centre) + ball.radius)
      }
    }

    Vec3.of(head.xy() + ray * (distance - 2), 0)  // The brim sinks in a little.
  })

  copy outline[last_summit(outline)..]
}

// Where the hat is in each frame of its slide. Its brim bridges any dip that it would have to climb
// out of, such as the one between a horn and his scalp.
fn stops_along(path: [Vec3], balls: [Ball]) -> List<Vec3> {
  var stops = slid.map(part => settled(point_along(path, part), balls))
  for i in reverse 1..stops.size { stops[i - 1].y = max(stops[i - 1].y, stops[i].y) }
  stops
}

// The outline cuts across hollows, as under a ball on a stalk. This draws the hat into them.
fn settled(at: Vec3, balls: [Ball]) -> Vec3 {
  nearest = balls.min_by(ball => (ball.at - at).length() - ball.radius) else panic("he has a head")
  gap = (nearest.at - at).length() - nearest.radius
  at + (nearest.at - at).normalize_or_zero() * max(gap + 1, 0)
}

// The highest point from which a hat can slide to the end without crossing from one horn to the
// other. The last few points are left for it to slide along.
fn last_summit(outline: [Vec3]) -> Int {
  var summit = outline.size - 7
  for index in reverse 0..summit {
    if outline[index].y < outline[summit].y - 4 { break }
    if outline[index].y > outline[summit].y { summit = index }
  }

  summit
}

// The point that's `part` of the way along a path, by distance.
fn point_along(path: [Vec3], part: F32) -> Vec3 {
  lengths = List.filled_by(path.size - 1, i => (path[i + 1] - path[i]).length())
  var left = lengths.sum() * part
  for i, length in lengths {
    if left < length { return path[i].mix(path[i + 1], left / length) }
    left -= length
  }

  path[path.size - 1]
}

// A hat is a stack of rings, one to a pixel. It's drawn in front, so that hair never swallows it.
fn draw_hat(edit frame: Canvas, hat: Hat, perch: Perch) {
  upright = Place { turn: tip(perch.tilt, 0), at: vec3(perch.at.x, perch.at.y, 50) }
  place = frame.screen().times(upright)
  for level, radius in rings(hat) {
    ink: Ink = if level is 1 | 2 { :white } else { :hat }
    steps = nearest_int(radius * 8)
    for step in 0..=steps {
      around = shading.direction(F32(tau) / 2 * F32(step) / F32(steps))
      at = vec3(around.x * radius, F32(level), around.y * min(radius, 4))
      frame.ball(place.transform_point(at), 0.9, ink, sheen: around.x * -0.4)
    }
  }

  if hat == :bobble {
    frame.ball(place.transform_point(vec3(0, 10.5, 2)), 2.6, :white)
  }
}

fn rings(hat: Hat) -> List<F32> {
  match hat {
    :bowler => [10, 6.6, 6.6, 6.6, 6.5, 6.2, 5.7, 4.8, 3.2]
    :topper => [9.5, 5.4, 5.4, 5.4, 5.4, 5.5, 5.6, 5.7, 5.9, 6.1, 6.3, 6.5]
    :boater => [11, 6.6, 6.6, 6.6, 6.6, 6.6]
    :bobble => [7.4, 7.6, 7.6, 6.8, 6.5, 6, 5.2, 4.2, 2.6]
  }
}
