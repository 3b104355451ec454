import ./balance { Lean }
import ./customer { Physique }
import ./frames { difference, dots_of }
import ./hair { Seconds }
import ./posture

// For animations.tests.
pub fn pose_in(victim: Victim, number: FrameNumber) -> Pose { sway(victim, number) }

fn cycle(victim: Victim, facing: Facing) -> List<Canvas> {
  List.filled_by(12, number => draw(victim, facing, number))
}

// Only his physique and his lean decide how he stands, so some tests try all of them.
fn for_every_lean(check: fn(Lean)) {
  for left in -24..=24 {
    for forward in -24..=24 { check(Lean { left, forward }) }
  }
}

// How many pixels his head has gone the way that he leans, from upright, in each frame.
fn travel(victim: Victim) -> List<F32> {
  way = poses.pull_of(victim.lean).normalize_or_zero()
  upright = posture.spine(poses.standing(victim.customer.looks.physique, space.origin))
  List.filled_by(12, number => (posture.spine(sway(victim, number)) - upright).dot(way))
}

test "his feet stay planted" {
  var victim = posture.built_like(each(Physique.all))
  for_every_lean(lean => {
    victim.lean = lean
    feet = sway(victim, 0).feet
    expect feet.all(foot => foot.at.y == 0)
    for number in 1..12 { expect sway(victim, number).feet == feet }
  })
}

test "his soles are drawn on the same pixels in every frame" (
  seed: Int,
  cut: Seconds,
  facing: Facing,
) {
  soles = cycle(customer.visit(seed, cut), facing)
    .map(frame => { dots_of(frame, :leather).filter(dot => dot.row == 97) })

  expect not soles[0].is_empty() and soles.all(sole => sole == soles[0])
}

// A shoe is 4 pixels tall, and a hand's radius is 2.3.
test "his hands never hang as low as his shoes" {
  var victim = posture.built_like(each(Physique.all))
  for_every_lean(lean => {
    victim.lean = lean
    for number in 0..12 { expect sway(victim, number).hands.all(hand => hand.y > 7) }
  })
}

test "he never passes upright, whatever his physique and lean" {
  victim = posture.built_like(each(Physique.all))
  for_every_lean(lean => {
    for number in 0..12 {
      posture.expect_follows(victim, lean, laden => sway(laden, number))
    }
  })
}

test "he's dragged over slowly, and hauls himself back faster" {
  var victim = posture.built_like(each(Physique.all))
  for_every_lean(lean => {
    if lean == Lean { left: 0, forward: 0 } { return }
    victim.lean = lean
    pixels = travel(victim)
    expect pixels.all(far => far > 0)
    for number in 0..12 {
      expect (pixels[(number + 1) % 12] > pixels[number]) == (number < 8)
    }
  })
}

// How far his head goes between the two ends of the sway.
fn sway_width(victim: Victim) -> F32 {
  (posture.spine(sway(victim, 8)) - posture.spine(sway(victim, 0))).length()
}

test "each degree of lean widens the sway" {
  var victim = posture.built_like(each(Physique.all))
  for_every_lean(lean => {
    victim.lean = lean
    width = sway_width(victim)
    expect width >= 0.15 * F32(max(lean.left.abs(), lean.forward.abs()))
    for less in [
      Lean { ..lean, left: lean.left - lean.left.sign() },
      Lean { ..lean, forward: lean.forward - lean.forward.sign() },
    ] {
      victim.lean = less
      if less != lean { expect sway_width(victim) < width }
    }
  })
}

test "with no lean he stands straight, and breathes, blinks and fidgets" {
  bald = posture.built_like(each(Physique.all))
  row = List.filled_by(12, number => sway(bald, number))
  for pose in row {
    posture.expect_straight(pose)
    expect pose.skull().at.xz() == row[0].skull().at.xz()
  }

  expect row[0].skull().at.y - row[6].skull().at.y > 1
  expect row.count(pose => pose.face.eyes == :shut) == 1
  hands = row.map(pose => pose.hands[0] - pose.shoulder(:left))
  expect (hands[0] - hands[6]).length() > 2
}

fn expect_moves_in_every_frame(victim: Victim, facing: Facing) {
  row = cycle(victim, facing)
  for number in 0..12 { expect difference(row[number], row[(number + 1) % 12]) >= 8 }
}

test "no frame is the same as the one before" (seed: Int, cut: Seconds, facing: Facing) {
  expect_moves_in_every_frame(customer.visit(seed, cut), facing)
}

test "he moves in every frame with little or no lean, even from behind" {
  var victim = posture.built_like(each(Physique.all))
  victim.lean = Lean { left: each(-1, 0, 1), forward: each(-1, 0, 1) }
  victim.customer.looks.has_stripes = false
  for facing in Facing.all { expect_moves_in_every_frame(victim, facing) }
}

test "he's pleased if he's uncut, and glum from the first second" {
  cut = each(0..=60)
  victim = customer.visit(cut + 11, cut)
  for number in 0..12 {
    look = sway(victim, number).face
    expect (look.mouth, look.worry > 0)
      == if cut == 0 { (face.Mouth.smile, false) } else { (face.Mouth.frown, true) }
  }
}
