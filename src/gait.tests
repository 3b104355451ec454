import ./balance { Lean }
import ./canvas { Ink }
import ./customer { Physique }
import ./frames { Dot, dots_of, mean_column, mean_depth }
import ./hair { Seconds }
import ./posture
import ./pose { FrameNumber }
import ./sheet { Row }

// For animations.tests too.
pub fn pose_in(victim: Victim, gait: Gait, number: FrameNumber) -> Pose {
  stagger(victim, gait, F32(number) / 12)
}

fn cycle(victim: Victim, gait: Gait, facing: Facing) -> List<Canvas> {
  List.filled_by(12, i => draw(victim, gait, facing, F32(i) / 12))
}

fn seen(cycle: [Canvas], ink: Ink) -> List<Dot> { cycle.flat_map(frame => dots_of(frame, ink)) }

fn landmarks(pose: Pose) -> List<Vec3> {
  nose = pose.skull().transform_point(vec3(0, 0, 10))
  [pose.hip(:left), nose, pose.flop, pose.hands[0], pose.hands[1], pose.feet[0].at, pose.feet[1].at]
}

test "nothing jumps anywhere in the cycle, even where it starts again" (seed: Int, cut: Seconds) {
  victim = customer.visit(seed, cut)
  gait = each(Gait.all)
  for i in 0..600 {
    next = landmarks(stagger(victim, gait, F32((i + 1) % 600) / 600))
    for j, point in landmarks(stagger(victim, gait, F32(i) / 600)) {
      expect (point - next[j]).length() < 0.3
    }
  }
}

test "each stride follows from the speed that a game is given for its row" {
  (gait, row) = each((Gait.walk, Row.walk_right), (Gait.run, Row.run_right))
  across_screen = gait.stride * Facing.right.degrees.to_radians().sin()
  expect (across_screen - F32(row.speed * 12) * gait.contact).abs() < 0.001
}

test "a planted foot slides back by whole pixels, the same each frame" (seed: Int, cut: Seconds) {
  victim = customer.visit(seed, cut)
  (gait, pixels) = each((Gait.walk, F32(2)), (Gait.run, F32(4)))
  foot = List.filled_by(5, i => {
    yaw(Facing.right.degrees).rotate(pose_in(victim, gait, i).feet[0].at)
  })

  for i in 1..5 {
    expect (foot[i - 1].x - foot[i].x - pixels).abs() < 0.01 and foot[i].y == 0
  }
}

test "the shaved patch stays on one side of his head whichever way he faces" (seed: Int) {
  victim = customer.visit(seed, 35)
  gait = each(Gait.all)
  is_left_shaved = victim.haircut.shaved.sum(lock => lock.root.left) > 0

  // From the front his left is on our right, and from behind it's on our left.
  for facing in [Facing.down, Facing.up] {
    for frame in cycle(victim, gait, facing) {
      (patch, hair) = (dots_of(frame, :stubble), dots_of(frame, :hair))
      if patch.is_empty() { continue }  // It's hidden behind the rest.
      expect (mean_column(patch) > mean_column(hair)) == (is_left_shaved == (facing == :down))
    }
  }

  // Going left he shows us his left, so the hair on his right is further away.
  (left, right) = (cycle(victim, gait, :left), cycle(victim, gait, :right))
  expect (mean_depth(seen(left, :hair)) < mean_depth(seen(right, :hair))) == is_left_shaved

  // These styles are shaved from one ear. On the others, the patch on top shows from both sides.
  if victim.customer.style is :chimneys | :longhorn | :beehive {
    expect (seen(left, :stubble).size > seen(right, :stubble).size) == is_left_shaved
  }
}

test "he carries his head toward the hair all the way around" (seed: Int, cut: Seconds) {
  victim = customer.visit(seed, cut)
  for number in 0..12 {
    pose = pose_in(victim, :walk, number)
    spine = posture.spine(pose)
    if victim.lean.left.abs() >= 3 { expect spine.x * F32(victim.lean.left) > 0 }
    if victim.lean.forward.abs() >= 3 { expect spine.z * F32(victim.lean.forward) > 0 }
    if victim.lean.forward < 0 { expect pose.feet.any(foot => foot.toes_up > 0) }
  }
}

test "a bald man stoops straight ahead to run" (seed: Int) {
  bald = customer.visit(seed, 60)
  for number in 0..12 {
    spine = posture.spine(pose_in(bald, :run, number))
    expect spine.x.abs() < 0.001 and spine.z > 2
  }
}

// How many pixels his head is behind his hips in each frame, along the way that he's going.
fn head_behind(victim: Victim, gait: Gait) -> List<F32> {
  List.filled_by(12, number => -posture.spine(pose_in(victim, gait, number)).z)
}

test "a back tuft still tips him when he runs" {
  (seed, cut) = each((85, 51), (145, 59), (23, 0))
  victim = customer.visit(seed, cut)
  behind = head_behind(victim, :run)
  expect behind.all(pixels => pixels > 0)
  if seed == 85 { expect behind.sum() / 12 >= 3.8 }
  if seed == 145 { expect victim.lean.forward == -10 }
}

// Only his physique and his lean decide where his head goes, so the next tests try all of them.
test "from 10 degrees backward, he runs with his head behind his hips, much as he walks" {
  var victim = posture.built_like(each(Physique.all))
  for left in -24..=24 {
    for forward in -24..=-10 {
      victim.lean = Lean { left, forward }
      (walking, running) = (head_behind(victim, :walk), head_behind(victim, :run))
      expect walking.all(pixels => pixels > 0) and running.all(pixels => pixels > 0)
      expect running.sum() >= 0.75 * walking.sum()
    }
  }
}

test "each degree of backward lean takes his head further back, and never with a jump" {
  var victim = posture.built_like(each(Physique.all))
  gait = each(Gait.all)
  for left in -24..=24 {
    for forward in -23..=0 {
      victim.lean = Lean { left, forward }
      before = head_behind(victim, gait)
      victim.lean.forward -= 1
      for number, pixels in head_behind(victim, gait) { expect 0 < pixels - before[number] < 1 }
    }
  }
}

test "a man who isn't pulled backward stoops a full 16 degrees to run" {
  var victim = posture.built_like(each(Physique.all))
  up = vec3(0, 1, 0)
  for left in -24..=24 {
    for forward in 0..=24 {
      victim.lean = Lean { left, forward }
      for number in 0..12 {
        walking = pose_in(victim, :walk, number).hips.turn.rotate(up)
        running = pose_in(victim, :run, number).hips.turn.rotate(up)
        expect (running - tip(0, 16).rotate(walking)).length() < 0.001
      }
    }
  }
}
