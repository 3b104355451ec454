import ./frames { difference, dots_of, in_mirror, in_person, mean_column }
import ./hair { Seconds }
import ./heads
import ./posture

// For animations.tests too.
pub fn pose_in(victim: Victim, number: FrameNumber) -> Pose {
  act(victim, beat_at(victim.is_uncut(), number), number)
}

test "the mirror shows him the other way around" {
  for seed in 0..40 {
    victim = customer.visit(seed, 40)
    if victim.customer.style != :chimneys { continue }
    frame = draw(victim, 4)
    sign = F64(victim.customer.hairdo.first.sign)
    (hair, skin) = (dots_of(frame, :hair), dots_of(frame, :skin))
    real = mean_column(in_person(hair)) - mean_column(in_person(skin))
    reflected = mean_column(in_mirror(hair)) - mean_column(in_mirror(skin))
    expect real * sign < 0 and reflected * sign > 0
  }
}

test "he's happy until he sees it, and ends in tears" (seed: Int) {
  victim = customer.visit(seed, 40)
  expect pose_in(victim, 0).face.mouth == :smile and dots_of(draw(victim, 0), :water).is_empty()
  expect not dots_of(draw(victim, 11), :water).is_empty()
}

// The crack is the only white at the mirror's own depth.
fn is_cracked(frame: Canvas) -> Bool {
  dots_of(frame, :white).any(dot => (dot.depth - frames.mirror_depth).abs() < 2)
}

// The mirror's rim is yellow too, but marks are in front of him.
fn has_alarm(frame: Canvas) -> Bool { dots_of(frame, :yellow).any(dot => dot.depth > 0) }

fn has_tears(frame: Canvas) -> Bool { not dots_of(frame, :water).is_empty() }

test "an uncut man smiles at a whole mirror" {
  uncut = customer.visit(each(11, 23), 0)
  for number in 0..12 {
    frame = draw(uncut, number)
    expect not has_alarm(frame) and not is_cracked(frame) and not has_tears(frame)
    expect pose_in(uncut, number).face.mouth == :smile
  }
}

fn expect_grief_just_when_cut(seed: Int, cut: Seconds) {
  victim = customer.visit(seed, cut)
  for number in 0..12 {
    frame = draw(victim, number)
    expect has_alarm(frame) == (cut > 0 and number is 5 | 6)
    expect is_cracked(frame) == (cut > 0 and number >= 6)
    expect has_tears(frame) == (cut > 0 and number >= 9)
  }
}

test "the mirror cracks and he weeps just when some hair has been cut" (seed: Int, cut: Seconds) {
  expect_grief_just_when_cut(seed, 0)
  expect_grief_just_when_cut(seed, cut)
}

test "every second of a haircut cracks the mirror, from the first" {
  cut = each(1..=60)
  expect_grief_just_when_cut(cut, cut)
}

test "an uncut man preens all through the row, and so does his reflection" (seed: Int) {
  uncut = heads.without_moustache(seed, 0)
  row = List.filled_by(12, number => draw(uncut, number))
  reflections = row.map(frame => in_mirror(dots_of(frame, :skin)))
  for number, frame in row {
    look = pose_in(uncut, number).face
    expect look.mouth == :smile and look.eyes != :popping and look.worry == 0
    expect not in_mirror(dots_of(frame, :nose)).is_empty()
    expect not in_mirror(dots_of(frame, :hair)).is_empty()
    if number == 0 { continue }
    expect difference(frame, row[number - 1]) > 20
    expect reflections[number] != reflections[number - 1]
  }
}

test "an uncut man with a cockerel's tail has his head behind his hips" {
  uncut = customer.visit(23, 0)
  for number in 0..12 { expect posture.spine(pose_in(uncut, number)).z < -3 }
}
