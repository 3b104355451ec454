import ./frames { difference, dots, dots_of }
import ./hair { Seconds }

const walks: List<Row> = [:walk_down, :walk_left, :walk_right, :walk_up]
const runs: List<Row> = [:run_down, :run_left, :run_right, :run_up]

test "every frame is clear of its edges, and stands on the same ground" (seed: Int, cut: Seconds) {
  victim = customer.visit(seed, cut)
  for row in Row.all {
    for number in 0..frame_count {
      drawn = dots(frame(victim, row, number))
      expect drawn.all(dot => 0 < dot.column < 127 and 0 < dot.row < 103)
      sole = drawn.last_where(dot => dot.ink == :leather)?.row else panic("he has no shoes")
      is_airborne = runs.has(row) and number % 6 == 5
      expect if is_airborne { sole < 97 } else { sole == 97 }
    }
  }
}

test "a loop's last frame leads into its first like any other" (seed: Int, cut: Seconds) {
  victim = customer.visit(seed, cut)
  for row in walks + runs {
    cycle = List.filled_by(12, number => frame(victim, row, number))
    steps = List.filled_by(12, i => difference(cycle[i], cycle[(i + 1) % 12]))
    expect steps.all(step => step > 0)
    expect steps[..11].any(step => steps[11] * 2 <= step * 3)
  }
}

test "each cell of the sheet holds its own frame and nothing else" {
  victim = customer.visit(2, 40)
  sheet = draw(victim, :bare)
  slate = picture.to_pixel(chalk.slate)
  expect (sheet.width, sheet.height) == (12 * 128, 12 * 104)
  for row in Row.all {
    for number in 0..12 {
      cell = frame(victim, row, number)
      for y in 0..104 {
        for x in 0..128 {
          is_blank = sheet.at(number * 128 + x, Int(row) * 104 + y) == slate
          expect is_blank == (cell.at(x, y) is none)
        }
      }
    }
  }
}

test "the chalkboard has the same sprites in the same places" {
  victim = customer.visit(4, 40)
  (bare, chalkboard) = (draw(victim, :bare), draw(victim, :chalkboard))
  slate = picture.to_pixel(chalk.slate)
  expect (chalkboard.width, chalkboard.height) == (13 * 128, 13 * 104)
  for y in 0..bare.height {
    for x in 0..bare.width {
      if bare.at(x, y) != slate { expect chalkboard.at(x, y) == bare.at(x, y) }
    }
  }
}
