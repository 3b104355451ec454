import ./canvas { Ink }
import ./frames { dots, dots_of, loose_hair, mean_row }
import ./heads
import ./pose as poses
import ./styles { Style }

fn portrait(victim: Victim, facing_degrees: F32) -> Canvas {
  var frame = Canvas(facing_degrees)
  draw_victim(edit frame, victim, poses.standing(victim.customer.looks.physique, space.origin))
  frame
}

test "the clippers turn hair into stubble" (seed: Int) {
  uncut = portrait(customer.visit(seed, 0), 180)
  bald = portrait(customer.visit(seed, 60), 180)
  expect dots_of(uncut, :stubble).is_empty() and dots_of(uncut, :hair).size > 400
  expect dots_of(bald, :stubble).size > 150 and dots_of(bald, :hair).is_empty()
}

// Shows him at each second in turn, in one pose, so that only the haircut differs.
test "a second more of the clippers adds no hair, and changes nothing but hair and scalp" (
  seed: Int,
  quarter_turns: u8,
) {
  degrees = F32(quarter_turns % 4) * 90
  var before = portrait(customer.visit(seed, 0), degrees)
  for cut in 1..=60 {
    after = portrait(customer.visit(seed, cut), degrees)
    for dot in dots(after) {
      earlier = before.at(dot.column, dot.row) else panic("something has grown")
      if dot.ink == :hair { expect earlier.ink == :hair and earlier.depth >= dot.depth }
    }

    for dot in dots(before) {
      later = after.at(dot.column, dot.row)?.ink
      expect later == dot.ink or dot.ink == :hair or (dot.ink == :skin and later == :stubble)
    }

    before = after
  }
}

test "at every second, he's drawn with just the hair and stubble that the model has" {
  for style in Style.all {
    seed = List
        .filled_by(100, i => i)
        .first_where(seed => customer.visit(seed, 0).customer.style == style)
      else panic("every style turns up")
    for cut in 0..=60 {
      victim = heads.without_moustache(seed, cut)
      pose = poses.standing(victim.customer.looks.physique, space.origin)
      degrees = F32(cut % 4) * 90
      frame = portrait(victim, degrees)
      heads.expect_hair(frame, degrees, victim, pose)
      heads.expect_patch(frame, degrees, victim, pose)
    }
  }
}

type Swing = Int where -6 <= it <= 6

// He's left with one lock, since its neighbours would hide a break in it.
test "however a lock is swung or thinned, it's drawn in one piece with him" (
  seed: Int,
  which: u8,
  degrees: u8,
  swing: [Swing; 3],
  is_thinned: Bool,
) {
  var victim = customer.visit(seed, 40)
  victim.haircut.remaining = [victim.customer.hairdo.locks[Int(which) % 120]]
  var pose = poses.standing(victim.customer.looks.physique, space.origin)
  pose.flop = vec3(F32(swing[0]), F32(swing[1]), F32(swing[2]))
  var frame = Canvas(F32(degrees))
  draw_restyled(edit frame, victim, pose, (lock, index) => {
    puff = ball_of(lock.puffs[index])
    if is_thinned { Ball { ..puff, radius: 0.9 } } else { puff }
  })

  expect loose_hair(frame) == []
}

test "from the top down, he's hair, nose, shirt, trousers and shoes" (seed: Int) {
  frame = portrait(customer.visit(seed, 0), 0)
  parts = [Ink.hair, :nose, :shirt, :trousers, :leather].map(ink => dots_of(frame, ink))
  for i in 1..parts.size { expect mean_row(parts[i - 1]) < mean_row(parts[i]) }

  // His sleeves stop short of his legs, and his trousers short of his shoulders.
  (shirt, trousers) = (parts[2], parts[3])
  expect shirt.all(dot => F64(dot.row) < mean_row(trousers))
  expect trousers.all(dot => F64(dot.row) > mean_row(shirt))
}

test "a moustache is never shaved" (seed: Int) {
  var bald = customer.visit(seed, 60)
  bald.customer.looks.has_moustache = true
  expect dots_of(portrait(bald, 0), :hair).size > 10
}

test "the towel hangs over his left shoulder" (seed: Int) {
  var victim = customer.visit(seed, 60)
  victim.customer.looks.has_stripes = false
  towel = dots_of(portrait(victim, 180), :white)  // From behind, his left is on our left.
  expect towel.size > 10 and towel.all(dot => dot.column < 64)
}

test "a limb bends when it has slack, and stretches when it hasn't" {
  expect joint(vec3(0, 0, 0), vec3(0, 6, 0), 10, vec3(0, 0, 1)) == vec3(0, 3, 4)
  expect joint(vec3(0, 0, 0), vec3(0, 30, 0), 10, vec3(0, 0, 1)) == vec3(0, 15, 0)
}
