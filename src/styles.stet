// Grows magnificent heads of hair.
import math { pi }
import random { Rng }
import shading { Vec3, vec3 }
import ./hair { Hairdo, Lock, Puff, Route, Side, Spot }
import ./space { curve, nearest_int }

pub const head_radius: F32 = 10

pub table Style | title: Str {
  chimneys      | "THE CHIMNEYS"
  thundercloud  | "THE THUNDERCLOUD"
  bowsprit      | "THE BOWSPRIT"
  cockerel      | "THE COCKEREL"
  beehive       | "THE BEEHIVE"
  urchin        | "THE SEA URCHIN"
  longhorn      | "THE LONGHORN"
  topiary       | "THE TOPIARY"
}

// The barber always saves the best bit for last.
fn routes(style: Style) -> List<Route> {
  match style {
    :chimneys | :longhorn | :beehive => [:ear_to_ear]
    :bowsprit => [:nape_to_brow]
    :cockerel => [:brow_to_nape]
    :thundercloud | :urchin | :topiary => [:ear_to_ear, :brow_to_nape]
  }
}

// The line that a lock takes from its root, and its radius at the root, the bend and the tip.
data Strand { via: Vec3, tip: Vec3, girth: Vec3 }

// The two halves of the head match, so that any sideways lean is the barber's doing.
pub fn grow(style: Style, edit rng: Rng) -> Hairdo {
  volume = F32(0.88 + 0.12 * rng.float())
  var locks = List<Lock>()
  for root in left_roots() {
    lock = lock_along(root, strand(style, root), volume * F32(0.94 + 0.06 * rng.float()))
    locks.push(mirrored(lock))
    locks.push(lock)
  }

  route = rng.choice(routes(style)) else panic("every style has a route")
  Hairdo(locks, route, if rng.chance(0.5) { Side.left } else { Side.right })
}

// Directions from the middle of the head, spread evenly over the left half of the scalp. That's a
// cap around the crown, which reaches the brow, the top of the ear and the nape.
fn left_roots() -> List<Vec3> {
  crown = vec3(0, 0.8, -0.6)
  brow = vec3(0, 0.6, 0.8)
  count = hair.lock_count / 2
  List.filled_by(count, i => {
    height = 1 - 0.92 * (F32(i) + 0.5) / F32(count)
    angle = F32(pi) * (0.03 + 0.94 * shading.fract(F32(i) * 0.618034))
    crown * height + (vec3(angle.sin(), 0, 0) + brow * angle.cos()) * (1 - height * height).sqrt()
  })
}

fn strand(style: Style, root: Vec3) -> Strand {
  Vec3 { x, y, z } = root
  match style {
    :chimneys if x > 0.55 => Strand {
      via: vec3(12, 5, 2.5) + root * 3,
      tip: vec3(23 - 9 * y, 28, 2 + 5 * z),
      girth: vec3(2.4, 2.6, 3.2),
    }
    :thundercloud => Strand {
      via: root * 14 + vec3(0, 2, 3),
      tip: vec3(0, 8, 6) + root.times(vec3(23, 19, 19)),
      girth: vec3(2, 3, 4.6),
    }
    :bowsprit if z > -0.2 and y > 0.45 => Strand {
      via: vec3(11 * x, 22 - 12 * z, 4 + 12 * z),
      tip: vec3(12 * x, 28 - 12 * z, 24),
      girth: vec3(2.2, 4, 3.8),
    }
    :cockerel if z < -0.5 => Strand {
      via: vec3(5 * x, 4 + 7 * y, -24 + 6 * y),
      tip: vec3(20 * x, 23 + 12 * y - 7 * x, -19 + 7 * y),
      girth: vec3(2.4, 4.6, 2.2),
    }
    :beehive => Strand {
      via: vec3(21 * x, 15 + 5 * y, 17 * z + 6),
      tip: vec3(7 * x, 27 + 4 * y, 5 * z + 3),
      girth: vec3(2.2, 3.4, 3),
    }
    :urchin => {
      spike = nearest(spikes, root)
      Strand {
        via: spike * 16 + vec3(0, 1, 4),
        tip: spike * 31 + vec3(0, 1, 9),
        girth: vec3(2.4, 3, 1),
      }
    }
    :longhorn if x > 0.55 => Strand {
      via: vec3(29, 1 + 6 * y, 3 + 3 * z),
      tip: vec3(24, 23, 2),
      girth: vec3(2.6, 5, 1),
    }
    :topiary => {
      shrub = nearest(shrubs, root + vec3(0, 0, 0.35))
      Strand { via: shrub * 14, tip: shrub * 23 + (root - shrub) * 5, girth: vec3(2, -1, 6) }
    }
    // These styles wear the rest short.
    :chimneys | :bowsprit | :cockerel | :longhorn => Strand {
      via: root * 10.5,
      tip: root * 11,
      girth: vec3(2, 2, 2),
    }
  }
}

const spikes = [
  vec3(0.2, 0.94, 0.28),
  vec3(0.62, 0.77, 0.1),
  vec3(0.93, 0.36, -0.1),
  vec3(0.3, 0.8, -0.52),
  vec3(0.66, 0.3, -0.69),
  vec3(0.2, 0.2, -0.96),
]

const shrubs = [vec3(0, 0.97, 0.25), vec3(0.88, 0.45, 0.15), vec3(0, 0.5, -0.86)]

fn nearest(directions: [Vec3], root: Vec3) -> Vec3 {
  directions.max_by(each => each.dot(root)) else panic("there's a direction")
}

// Puffs are close enough together that the lock has no gaps.
fn lock_along(root: Vec3, strand: Strand, volume: F32) -> Lock {
  start = root * head_radius
  via = start.mix(strand.via, volume)
  tip = start.mix(strand.tip, volume)
  steps = 1 + nearest_int(((via - start).length() + (tip - via).length()) / 1.6)
  girth = strand.girth
  puffs = List.filled_by(steps + 1, step => {
    t = F32(step) / F32(steps)
    radius = shading.mix(shading.mix(girth.x, girth.y, t), shading.mix(girth.y, girth.z, t), t)
    Puff { at: spot_at(curve(start, via, tip, t)), radius: nearest_int(radius * 10) }
  })

  Lock { root: spot_at(start), puffs }
}

fn mirrored(lock: Lock) -> Lock {
  Lock {
    root: Spot { ..lock.root, left: -lock.root.left },
    puffs: lock.puffs.map(puff => Puff { ..puff, at: Spot { ..puff.at, left: -puff.at.left } }),
  }
}

fn spot_at(at: Vec3) -> Spot {
  Spot { left: nearest_int(at.x * 10), up: nearest_int(at.y * 10), forward: nearest_int(at.z * 10) }
}

pub fn in_pixels(spot: Spot) -> Vec3 { vec3(F32(spot.left), F32(spot.up), F32(spot.forward)) / 10 }
