import ./frames { dots, dots_of, mean_column, mean_row }
import ./hair { Seconds }

// For animations.tests.
pub fn pose_in(victim: Victim, number: FrameNumber) -> Pose { act(victim, number) }

fn expect_hat_in_touch(victim: Victim) {
  for number in 2..=9 {
    var bareheaded = Canvas(figure.facing_across_patch(victim.customer.hairdo))
    figure.draw_victim(edit bareheaded, victim, act(victim, number))
    hat = dots_of(draw(victim, number), :hat)
    expect dots(bareheaded).any(dot => {
      hat.any(felt => (felt.column - dot.column).abs() <= 1 and (felt.row - dot.row).abs() <= 1)
    })
  }
}

test "the hat stays in touch with his head or hair as it slides" (seed: Int, cut: Seconds) {
  expect_hat_in_touch(customer.visit(seed, cut))
}

test "the hat follows the hollow under a ball on a stalk" {
  expect_hat_in_touch(customer.visit(22, 58))
}

test "the hat starts slowly, goes off the bare side and ends on the ground" (
  seed: Int,
  cut: Seconds,
) {
  victim = customer.visit(seed, cut)
  hats = List.filled_by(12, number => dots_of(draw(victim, number), :hat))
  sign = F64(way(Canvas(figure.facing_across_patch(victim.customer.hairdo)).view, victim))
  expect (mean_column(hats[4]) - mean_column(hats[3])).abs() < 6
  expect (mean_column(hats[11]) - mean_column(hats[3])) * sign > 0
  expect (mean_column(hats[11]) - 64) * sign > 0
  expect mean_row(hats[3]) < mean_row(hats[9]) < mean_row(hats[10]) < mean_row(hats[11])
  expect hats[11].last()?.row == 97
}

// This follows the brim, since the crown of a tall hat rises a little whenever it rocks upright.
test "once he has put it on, the hat never goes up" (seed: Int, cut: Seconds) {
  victim = customer.visit(seed, cut)
  view = Canvas(figure.facing_across_patch(victim.customer.hairdo)).view
  heights = List.filled_by(12, number => perch_in(view, victim, act(victim, number), number).at.y)
  for number in 3..12 { expect heights[number] <= heights[number - 1] }
}

test "the hat doesn't climb the second of two towers" {
  victim = customer.visit(each(-8, 2, 6), 0)
  rows = List.filled_by(12, number => mean_row(dots_of(draw(victim, number), :hat)))
  for number in 3..11 { expect rows[number + 1] > rows[number] - 2 }
}

test "the hat doesn't climb from a lone horn or ball up onto his scalp" {
  victim = each(customer.visit(19, 58), customer.visit(294, 40), customer.visit(10, 57))
  rows = List.filled_by(12, number => mean_row(dots_of(draw(victim, number), :hat)))
  for number in 3..12 {
    expect rows[2..number].all(earlier => rows[number] > earlier - 1)
  }
}
