import ./frames { dots_of }
import ./hair { Seconds }

// For animations.tests.
pub fn pose_in(victim: Victim, number: FrameNumber) -> Pose { act(victim, number) }

// How far past the middle of the head the end of the furthest lock is.
fn furthest(victim: Victim, number: FrameNumber) -> F32 {
  toward = figure.toward_patch(victim.customer.hairdo)
  ends = victim.haircut.remaining.map(lock => {
    combed(lock, lock.puffs.size - 1, toward, progress[number]).at.dot(toward)
  })

  ends.max_by(end => end) else panic("he has hair")
}

test "the hair is combed over the top of his head, and then springs back" (seed: Int) {
  victim = customer.visit(seed, 50)
  expect furthest(victim, 6) > max(furthest(victim, 0) + 4, 0)
  expect furthest(victim, 11) == furthest(victim, 0)
}

test "combing never pulls a lock off his scalp" (seed: Int, cut: Seconds, number: FrameNumber) {
  victim = customer.visit(seed, cut)
  toward = figure.toward_patch(victim.customer.hairdo)
  for lock in victim.haircut.remaining {
    expect (combed(lock, 0, toward, progress[number]).at - in_pixels(lock.root)).length() < 0.1
  }
}

test "a bald man combs nothing" (seed: Int, number: FrameNumber) {
  var victim = customer.visit(seed, 60)
  victim.customer.looks.has_moustache = false
  expect dots_of(draw(victim, number), :hair).is_empty()
}
