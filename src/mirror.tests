import ./balance { Lean }
import ./frames { dots_of, mean_column }
import ./hair { Seconds }
import ./heads
import ./posture

test "the mirror shows him the other way around" {
  for seed in 0..40 {
    victim = customer.visit(seed, 40)
    if victim.customer.style != :chimneys { continue }
    frame = draw(victim, 4)
    sign = F64(victim.customer.hairdo.first.sign)

    // The reflection is the furthest thing from us.
    (hair, skin) = (dots_of(frame, :hair), dots_of(frame, :skin))
    real = mean_column(hair.filter(dot => dot.depth > -50))
      - mean_column(skin.filter(dot => dot.depth > -50))
    reflected = mean_column(hair.filter(dot => dot.depth < -50))
      - mean_column(skin.filter(dot => dot.depth < -50))
    expect real * sign < 0 and reflected * sign > 0
  }
}

test "he's happy until he sees it, and ends in tears" (seed: Int) {
  victim = customer.visit(seed, 40)
  expect act(victim, 0).face.mouth == :smile and dots_of(draw(victim, 0), :water).is_empty()
  expect not dots_of(draw(victim, 11), :water).is_empty()
}

test "the patch and the hair keep their places on his head" (
  seed: Int,
  cut: Seconds,
  number: FrameNumber,
) {
  victim = heads.without_moustache(seed, cut)
  (frame, pose) = (draw(victim, number), act(victim, number))
  degrees = F32(victim.customer.hairdo.first.sign) * 35
  heads.expect_patch(frame, degrees, victim, pose)
  heads.expect_hair(frame, degrees, victim, pose)
}

test "he leans toward the hair in every frame, and stands straight when he's bald" (
  seed: Int,
  lean: Lean,
) {
  (victim, bald) = (customer.visit(seed, 40), customer.visit(seed, 60))
  for number in 0..12 {
    posture.expect_follows(victim, lean, laden => act(laden, number))
    posture.expect_straight(act(bald, number))
  }
}

// The mirror stands at a depth of -50, with the reflection behind it. Marks are in front of him.
fn is_cracked(frame: Canvas) -> Bool { dots_of(frame, :white).any(dot => -52 < dot.depth < -48) }

fn has_alarm(frame: Canvas) -> Bool { dots_of(frame, :yellow).any(dot => dot.depth > 0) }

fn has_tears(frame: Canvas) -> Bool { not dots_of(frame, :water).is_empty() }

test "an uncut man smiles at a whole mirror" {
  uncut = customer.visit(each(11, 23), 0)
  for number in 0..12 {
    frame = draw(uncut, number)
    expect not has_alarm(frame) and not is_cracked(frame) and not has_tears(frame)
    expect act(uncut, number).face.mouth == :smile
  }
}
