// The rules that the customer's animations share. Each is tested here once, in all of its rows.
import ./balance { Lean }
import ./comb_over
import ./customer { Physique, Victim }
import ./figure
import ./frames { difference }
import ./gait
import ./hair { Seconds }
import ./hat
import ./heads
import ./mirror
import ./pose { FrameNumber, Pose }
import ./posture
import ./sheet { Row }
import ./stand

const his_rows: List<Row> = Row.all.filter(row => row != :barber)

const all_frames: List<FrameNumber> = List.filled_by(12, number => number)

// The rows that show him from each side, left first.
const side_views: List<(Row, Row)> = [
  (:walk_left, :walk_right),
  (:run_left, :run_right),
  (:stand_left, :stand_right),
]

fn pose_in(victim: Victim, row: Row, number: FrameNumber) -> Pose {
  match row {
    :mirror => mirror.pose_in(victim, number)
    :walk_down | :walk_left | :walk_right | :walk_up => gait.pose_in(victim, :walk, number)
    :run_down | :run_left | :run_right | :run_up => gait.pose_in(victim, :run, number)
    :comb_over => comb_over.pose_in(victim, number)
    :hat => hat.pose_in(victim, number)
    :stand_down | :stand_left | :stand_right | :stand_up => stand.pose_in(victim, number)
    :barber => panic("he isn't in that row")
  }
}

// How far to the right of us he faces. The angles are written out again, so that this checks them.
fn degrees_in(victim: Victim, row: Row) -> F32 {
  match row {
    :mirror => F32(victim.customer.hairdo.first.sign) * 35
    :walk_down | :run_down | :stand_down => 0
    :walk_left | :run_left | :stand_left => -60
    :walk_right | :run_right | :stand_right => 60
    :walk_up | :run_up | :stand_up => 180
    :comb_over | :hat => figure.facing_across_patch(victim.customer.hairdo)
    :barber => panic("he isn't in that row")
  }
}

fn expect_head_in_place(seed: Int, cut: Seconds, number: FrameNumber) {
  victim = heads.without_moustache(seed, cut)
  for row in his_rows {
    (frame, pose) = (sheet.frame(victim, row, number), pose_in(victim, row, number))
    degrees = degrees_in(victim, row)
    heads.expect_patch(frame, degrees, victim, pose)
    is_being_combed = row == :comb_over and number is 2..=8
    if not is_being_combed { heads.expect_hair(frame, degrees, victim, pose) }
  }
}

test "the patch and the hair keep their places on his head, whichever way he faces" (
  seed: Int,
  cut: Seconds,
  number: FrameNumber,
) {
  expect_head_in_place(seed, cut, number)
}

test "no second of a haircut moves the patch or the hair" {
  cut = each(0..=60)
  expect_head_in_place(cut, cut, cut % 12)
}

// gait.tests checks that these men's poses lean backward at a run.
test "a man with a back tuft has his head drawn where his pose puts it" {
  (seed, cut) = each((85, 51), (145, 59), (23, 0))
  expect_head_in_place(seed, cut, each(0..12))
}

test "he leans toward the hair in every frame, unless it's combed over" (seed: Int, lean: Lean) {
  for victim in [customer.visit(seed, 40), customer.visit(seed, 0)] {
    for row in his_rows {
      for number in 0..12 {
        if row == :comb_over and number is 5..=7 {
          posture.expect_straight(pose_in(Victim { ..victim, lean }, row, number))
        } else {
          posture.expect_follows(victim, lean, laden => pose_in(laden, row, number))
        }
      }
    }
  }
}

test "a bald man stands straight, unless he's running" (seed: Int) {
  bald = customer.visit(seed, 60)
  for row in his_rows {
    if row is :run_down | :run_left | :run_right | :run_up { continue }
    for number in 0..12 { posture.expect_straight(pose_in(bald, row, number)) }
  }
}

// Each of those frames facing left is compared with every frame facing right, since the nearest to
// a flip may be half a cycle on, where his feet have swapped.
fn expect_no_flip(victim: Victim, numbers: [FrameNumber]) {
  for (left_row, right_row) in side_views {
    rights = List.filled_by(12, number => sheet.frame(victim, right_row, number))
    for number in numbers {
      left = sheet.frame(victim, left_row, number)
      expect rights.all(right => difference(left, right, flip_b: true) > 10)
    }
  }
}

test "no frame facing left is a flipped frame facing right" (seed: Int, cut: Seconds) {
  expect_no_flip(customer.visit(seed, cut), all_frames)
}

test "no frame is a flipped one when he's uncut, half shaved or bald" (seed: Int) {
  expect_no_flip(customer.visit(seed, each(0, 35, 60)), [seed.floor_mod(12)])
}

test "no second of a haircut gives a flipped frame" {
  cut = each(0..=60)
  expect_no_flip(heads.without_moustache(cut, cut), [cut % 12])
}

// Seed 147 is a pear in stripes, whose towel used to sink into his belly.
test "the towel tells his sides apart when his hair can't, whatever his physique" {
  var victim = customer.visit(147, each(0, 60))
  victim.customer.looks.physique = each(Physique.all)
  expect_no_flip(victim, all_frames)
}
