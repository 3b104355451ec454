import ./balance { Lean }
import ./canvas { Ink }
import ./customer { Physique }
import ./frames { Dot, difference, dots_of, mean_column, mean_depth }
import ./hair { Seconds }
import ./heads
import ./posture
import ./pose { FrameNumber }

fn cycle(victim: Victim, gait: Gait, facing: Facing) -> List<Canvas> {
  List.filled_by(12, i => draw(victim, gait, facing, F32(i) / 12))
}

fn seen(cycle: [Canvas], ink: Ink) -> List<Dot> { cycle.flat_map(frame => dots_of(frame, ink)) }

fn landmarks(pose: Pose) -> List<Vec3> {
  nose = pose.skull().transform_point(vec3(0, 0, 10))
  [pose.hip(:left), nose, pose.flop, pose.hands[0], pose.hands[1], pose.feet[0].at, pose.feet[1].at]
}

test "nothing jumps anywhere in the cycle, even where it starts again" (seed: Int, cut: Seconds) {
  victim = customer.visit(seed, cut)
  gait = each(Gait.all)
  for i in 0..600 {
    next = landmarks(stagger(victim, gait, F32((i + 1) % 600) / 600))
    for j, point in landmarks(stagger(victim, gait, F32(i) / 600)) {
      expect (point - next[j]).length() < 0.3
    }
  }
}

test "a planted foot slides back by whole pixels, the same each frame" (seed: Int, cut: Seconds) {
  victim = customer.visit(seed, cut)
  (gait, pixels) = each((Gait.walk, F32(2)), (Gait.run, F32(4)))
  foot = List.filled_by(5, i => {
    yaw(Facing.right.degrees).rotate(stagger(victim, gait, F32(i) / 12).feet[0].at)
  })

  for i in 1..5 {
    expect (foot[i - 1].x - foot[i].x - pixels).abs() < 0.01 and foot[i].y == 0
  }
}

test "the shaved patch stays on one side of his head whichever way he faces" (seed: Int) {
  victim = customer.visit(seed, 35)
  gait = each(Gait.all)
  is_left_shaved = victim.haircut.shaved.sum(lock => lock.root.left) > 0

  // From the front his left is on our right, and from behind it's on our left.
  for facing in [Facing.down, Facing.up] {
    for frame in cycle(victim, gait, facing) {
      (patch, hair) = (dots_of(frame, :stubble), dots_of(frame, :hair))
      if patch.is_empty() { continue }  // It's hidden behind the rest.
      expect (mean_column(patch) > mean_column(hair)) == (is_left_shaved == (facing == :down))
    }
  }

  // Going left he shows us his left, so the hair on his right is further away.
  (left, right) = (cycle(victim, gait, :left), cycle(victim, gait, :right))
  expect (mean_depth(seen(left, :hair)) < mean_depth(seen(right, :hair))) == is_left_shaved

  // These styles are shaved from one ear. On the others, the patch on top shows from both sides.
  if victim.customer.style is :chimneys | :longhorn | :beehive {
    expect (seen(left, :stubble).size > seen(right, :stubble).size) == is_left_shaved
  }
}

// The angles are written out again, so that this checks the table of facings too.
fn expect_same_head_all_ways(victim: Victim, gait: Gait, number: FrameNumber) {
  phase = F32(number) / 12
  pose = stagger(victim, gait, phase)
  for (facing, degrees) in [
    (Facing.down, 0),
    (Facing.left, -60),
    (Facing.right, 60),
    (Facing.up, 180),
  ] {
    frame = draw(victim, gait, facing, phase)
    heads.expect_patch(frame, F32(degrees), victim, pose)
    heads.expect_hair(frame, F32(degrees), victim, pose)
  }
}

test "the patch and the hair keep their places on his head whichever way he faces" (
  seed: Int,
  cut: Seconds,
  gait: Gait,
  number: FrameNumber,
) {
  expect_same_head_all_ways(heads.without_moustache(seed, cut), gait, number)
}

test "no frame going left is a flipped frame going right, even uncut or bald" (seed: Int) {
  victim = customer.visit(seed, each(0, 35, 60))
  for gait in Gait.all {
    left = draw(victim, gait, :left, F32(seed.floor_mod(12)) / 12)
    expect cycle(victim, gait, :right).all(right => difference(left, right, flip_b: true) > 10)
  }
}

// The frame that comes nearest to a flip is the one half a cycle on, where his feet have swapped.
fn expect_no_flip(victim: Victim, gait: Gait, number: Int) {
  left = draw(victim, gait, :left, F32(number) / 12)
  right = draw(victim, gait, :right, F32((number + 6) % 12) / 12)
  expect difference(left, right, flip_b: true) > 10
}

test "no frame going left is a flipped frame going right, part way through" (
  seed: Int,
  cut: Seconds,
  gait: Gait,
) {
  victim = customer.visit(seed, cut)
  for number in 0..12 { expect_no_flip(victim, gait, number) }
}

test "no second of a haircut moves the patch or gives a flipped frame" {
  cut = each(0..=60)
  victim = heads.without_moustache(cut, cut)
  for gait in Gait.all {
    expect_same_head_all_ways(victim, gait, cut % 12)
    expect_no_flip(victim, gait, cut % 12)
  }
}

// Seed 147 is a pear in stripes, whose towel used to sink into his belly.
test "the towel tells his sides apart when his hair can't, whatever his physique" {
  var victim = customer.visit(147, each(0, 60))
  victim.customer.looks.physique = each(Physique.all)
  for gait in Gait.all {
    for number in 0..12 { expect_no_flip(victim, gait, number) }
  }
}

test "he carries his head toward the hair all the way around" (seed: Int, cut: Seconds) {
  victim = customer.visit(seed, cut)
  for i in 0..12 {
    pose = stagger(victim, :walk, F32(i) / 12)
    spine = pose.skull().at - pose.hips.at
    if victim.lean.left.abs() >= 3 { expect spine.x * F32(victim.lean.left) > 0 }
    if victim.lean.forward.abs() >= 3 { expect spine.z * F32(victim.lean.forward) > 0 }
    if victim.lean.forward < 0 { expect pose.feet.any(foot => foot.toes_up > 0) }
  }
}

test "he leans toward the hair in every frame of a walk or a run" (
  seed: Int,
  lean: Lean,
  gait: Gait,
) {
  victim = customer.visit(seed, 40)
  for number in 0..12 {
    posture.expect_follows(victim, lean, laden => stagger(laden, gait, F32(number) / 12))
  }
}

test "a bald man walks straight, and only stoops forward to run" (seed: Int) {
  bald = customer.visit(seed, 60)
  for number in 0..12 {
    posture.expect_straight(stagger(bald, :walk, F32(number) / 12))
    running = stagger(bald, :run, F32(number) / 12)
    spine = running.skull().at - running.hips.at
    expect spine.x.abs() < 0.001 and spine.z > 2
  }
}

// How many pixels his head is behind his hips in each frame, along the way that he's going.
fn head_behind(victim: Victim, gait: Gait) -> List<F32> {
  List.filled_by(12, number => -posture.spine(stagger(victim, gait, F32(number) / 12)).z)
}

test "a back tuft still tips him when he runs" {
  (seed, cut) = each((85, 51), (145, 59), (23, 0))
  victim = heads.without_moustache(seed, cut)
  behind = head_behind(victim, :run)
  for number, pixels in behind {
    expect pixels > 0
    expect_same_head_all_ways(victim, :run, number)  // All four runs draw his head there.
  }

  if seed == 85 { expect behind.sum() / 12 >= 3.8 }
  if seed == 145 { expect victim.lean.forward == -10 }
}

// Only his physique and his lean decide where his head goes, so the next tests try all of them.
fn built_like(physique: Physique) -> Victim {
  var victim = customer.visit(85, 51)
  victim.customer.looks.physique = physique
  victim
}

test "from 10 degrees backward, he runs with his head behind his hips, much as he walks" {
  var victim = built_like(each(Physique.all))
  for left in -24..=24 {
    for forward in -24..=-10 {
      victim.lean = Lean { left, forward }
      (walking, running) = (head_behind(victim, :walk), head_behind(victim, :run))
      expect walking.all(pixels => pixels > 0) and running.all(pixels => pixels > 0)
      expect running.sum() >= 0.75 * walking.sum()
    }
  }
}

test "each degree of backward lean takes his head further back, and never with a jump" {
  var victim = built_like(each(Physique.all))
  gait = each(Gait.all)
  for left in -24..=24 {
    for forward in -23..=0 {
      victim.lean = Lean { left, forward }
      before = head_behind(victim, gait)
      victim.lean.forward -= 1
      for number, pixels in head_behind(victim, gait) { expect 0 < pixels - before[number] < 1 }
    }
  }
}

test "a man who isn't pulled backward stoops a full 16 degrees to run" {
  var victim = built_like(each(Physique.all))
  up = vec3(0, 1, 0)
  for left in -24..=24 {
    for forward in 0..=24 {
      victim.lean = Lean { left, forward }
      for number in 0..12 {
        walking = stagger(victim, :walk, F32(number) / 12).hips.turn.rotate(up)
        running = stagger(victim, :run, F32(number) / 12).hips.turn.rotate(up)
        expect (running - tip(0, 16).rotate(walking)).length() < 0.001
      }
    }
  }
}
