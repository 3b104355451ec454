import ./balance { Lean }
import ./canvas { Ink }
import ./customer { Colours, Physique }
import ./frames { difference, dots, dots_of, in_person, loose_hair, mean_column }
import ./hair { Seconds }

const walks: List<Row> = [:walk_down, :walk_left, :walk_right, :walk_up]
const runs: List<Row> = [:run_down, :run_left, :run_right, :run_up]
const stands: List<Row> = [:stand_down, :stand_left, :stand_right, :stand_up]

test "every frame is clear of its edges, and stands on the same ground" (seed: Int, cut: Seconds) {
  victim = customer.visit(seed, cut)
  for row in Row.all {
    for number in 0..frame_count {
      drawn = dots(frame(victim, row, number))
      expect drawn.all(dot => 0 < dot.column < 127 and 0 < dot.row < 103)
      sole = drawn.last_where(dot => dot.ink == :leather)?.row else panic("he has no shoes")
      is_airborne = runs.has(row) and number % 6 == 5
      expect if is_airborne { sole < 97 } else { sole == 97 }
    }
  }
}

test "a loop's last frame leads into its first like any other" (seed: Int, cut: Seconds) {
  victim = customer.visit(seed, cut)
  for row in walks + runs + stands + [Row.barber] {
    cycle = List.filled_by(12, number => frame(victim, row, number))
    steps = List.filled_by(12, i => difference(cycle[i], cycle[(i + 1) % 12]))
    expect steps.all(step => step > 0)
    expect steps[..11].any(step => steps[11] * 2 <= step * 3)
  }
}

test "no hair floats free of him in any row" (seed: Int, cut: Seconds, number: FrameNumber) {
  victim = customer.visit(seed, cut)
  for row in Row.all {
    if row == :barber { continue }  // The hair there is on the ground.
    loose = loose_hair(frame(victim, row, number))
    expect in_person(loose) == []  // The mirror's rim may cut off a reflection.
  }
}

test "the tip of a spike or a horn stays on as it's whipped, combed or shaken" {
  expect loose_hair(frame(customer.visit(20, 59), :comb_over, 9)) == []
  expect loose_hair(frame(customer.visit(8, 59), :comb_over, 3)) == []
  expect loose_hair(frame(customer.visit(18, 52), :run_left, 2)) == []
}

test "each cell of the sheet holds its own frame and nothing else" {
  victim = customer.visit(2, 40)
  sheet = draw(victim, :bare)
  expect (sheet.width, sheet.height) == (12 * 128, 16 * 104)
  for row in Row.all {
    for number in 0..12 {
      cell = frame(victim, row, number)
      for y in 0..104 {
        for x in 0..128 {
          is_blank = sheet.at(number * 128 + x, Int(row) * 104 + y) == chalk.slate_pixel
          expect is_blank == (cell.at(x, y) is none)
        }
      }
    }
  }
}

test "the chalkboard has the same sprites in the same places" {
  victim = customer.visit(4, 40)
  (bare, chalkboard) = (draw(victim, :bare), draw(victim, :chalkboard))
  expect (chalkboard.width, chalkboard.height) == (13 * 128, 17 * 104)
  for y in 0..bare.height {
    for x in 0..bare.width {
      if bare.at(x, y) != chalk.slate_pixel { expect chalkboard.at(x, y) == bare.at(x, y) }
    }
  }
}

// From here on, rows go by their numbers in README.md, as they do for a game.
fn frames_in(victim: Victim, row: Int) -> List<Canvas> {
  List.filled_by(12, number => frame(victim, Row.all[row], number))
}

test "each row holds the animation that README.md lists for it, in order" {
  victim = customer.visit(9, 40)
  for number in 0..12 {
    phase = F32(number) / 12
    listed = [
      mirror.draw(victim, number),
      gait.draw(victim, :walk, :down, phase),
      gait.draw(victim, :walk, :left, phase),
      gait.draw(victim, :walk, :right, phase),
      gait.draw(victim, :walk, :up, phase),
      gait.draw(victim, :run, :down, phase),
      gait.draw(victim, :run, :left, phase),
      gait.draw(victim, :run, :right, phase),
      gait.draw(victim, :run, :up, phase),
      comb_over.draw(victim, number),
      hat.draw(victim, number),
      barber.draw(victim, number),
      stand.draw(victim, :down, number),
      stand.draw(victim, :left, number),
      stand.draw(victim, :right, number),
      stand.draw(victim, :up, number),
    ]

    for row, expected in listed { expect frame(victim, Row.all[row], number) == expected }
  }
}

test "each caption is beside its own row, and the footer is below them all" {
  captions = [
    "THE MIRROR", "WALK DOWN", "WALK LEFT", "WALK RIGHT", "WALK UP", "RUN DOWN", "RUN LEFT",
    "RUN RIGHT", "RUN UP", "COMB OVER", "THE HAT", "THE BARBER", "STAND DOWN", "STAND LEFT",
    "STAND RIGHT", "STAND UP",
  ]

  var expected = Picture(13 * 128, 17 * 104, chalk.slate)
  board.smear(edit expected)
  for row, words in captions { board.caption(edit expected, 12 * 128, row * 104, words) }
  victim = customer.visit(9, 40)
  board.footer(edit expected, 16 * 104, victim)
  sheet = draw(victim, :chalkboard)
  for y in 0..17 * 104 {
    left = if y < 16 * 104 { 12 * 128 } else { 0 }
    for x in left..13 * 128 { expect sheet.at(x, y) == expected.at(x, y) }
  }
}

test "the mirror, the hat and the clippers are each in their own row" (
  seed: Int,
  cut: Seconds,
  number: FrameNumber,
) {
  victim = customer.visit(seed, cut)
  for row in 0..16 {
    drawn = frame(victim, Row.all[row], number)
    expect dots_of(drawn, :glass).is_empty() == (row != 0)
    expect dots_of(drawn, :hat).is_empty() == (row != 10)
    expect dots_of(drawn, :steel).is_empty() == (row != 11)
  }
}

test "his nose points the way that the row goes" (seed: Int, cut: Seconds, number: FrameNumber) {
  victim = customer.visit(seed, cut)
  for first in [1, 5, 12] {
    views = List.filled_by(4, i => frame(victim, Row.all[first + i], number))
    [down, left, right, up] = views.map(view => dots_of(view, :nose)) else panic("there are four")
    expect not down.is_empty() and up.is_empty()
    expect mean_column(left) < mean_column(dots_of(views[1], :shirt))
    expect mean_column(right) > mean_column(dots_of(views[2], :shirt))
  }
}

test "moved 2 pixels a frame at a walk and 4 at a run, his feet don't skid" (
  seed: Int,
  cut: Seconds,
) {
  victim = customer.visit(seed, cut)
  for (row, speed) in [(2, -2), (3, 2), (6, -4), (7, 4)] {
    soles = frames_in(victim, row).map(drawn => {
      mean_column(dots_of(drawn, :leather).filter(dot => dot.row == 97))
    })

    // In these frames, one foot is on the ground. Rounding may add a pixel at one end of it.
    for number in [2, 3, 4, 8, 9, 10] {
      expect (soles[number] + F64(speed) - soles[number - 1]).abs() <= 0.5
    }
  }
}

// How far the top of a bald head is to the right of where he stands.
fn crown_offset(drawn: Canvas) -> F64 {
  scalp = in_person(dots_of(drawn, :stubble))
  mean_column(scalp.filter(dot => dot.row <= scalp[0].row + 1)) - 63.5
}

// His hand or his hat is on top of his head in these frames.
fn is_crown_covered(row: Int, number: Int) -> Bool {
  (row == 9 and number is 1..=3) or (row == 10 and number is 2..=8)
}

test "a bald man is drawn with his head over his feet" {
  var bald = customer.visit(each(0, 3), 60)
  bald.customer.looks.physique = each(Physique.all)

  // Rows 6 and 7 show the stoop of his run from the side.
  for row in [0, 1, 2, 3, 4, 5, 8, 9, 10, 12, 13, 14, 15] {
    for number, drawn in frames_in(bald, row) {
      if not is_crown_covered(row, number) { expect crown_offset(drawn).abs() <= 1 }
    }
  }
}

test "a lean shows in every row that he's in" {
  // He's bald, so that no hair hides his head, and is made to lean anyway.
  bald = customer.visit(9, 60)
  way = each(-1, 1)
  sideways = Victim { ..bald, lean: Lean { left: 20 * way, forward: 0 } }
  forward = Victim { ..bald, lean: Lean { left: 0, forward: 20 * way } }
  for row in 0..16 {
    if row == 11 { continue }  // That's the barber.

    // The side views show a forward lean best. His left is on our right unless he has his back to
    // us.
    laden = if row is 2 | 3 | 6 | 7 | 13 | 14 { forward } else { sideways }
    to_our_right = F64(if row is 2 | 4 | 6 | 8 | 13 | 15 { -way } else { way })
    (leaning, straight) = (frames_in(laden, row), frames_in(bald, row))
    var shifts = List<F64>()
    for number in 0..12 {
      is_combed_over = row == 9 and number is 4..=8
      if is_crown_covered(row, number) or is_combed_over { continue }
      shifts.push((crown_offset(leaning[number]) - crown_offset(straight[number])) * to_our_right)
    }

    // A stagger hauls him almost upright once in each cycle.
    expect shifts.all(shift => shift > 0) and shifts.sum() / F64(shifts.size) > 4
  }
}

test "a man who's back on his heels is drawn tipped backward, at a run as at a walk" {
  var bald = customer.visit(9, 60)
  bald.customer.looks.physique = each(Physique.all)
  bald.lean = Lean { left: 0, forward: each(-10, -17, -24) }
  for (walk, run, backward) in [(2, 6, 1), (3, 7, -1)] {
    walking = frames_in(bald, walk).map(drawn => crown_offset(drawn) * F64(backward))
    running = frames_in(bald, run).map(drawn => crown_offset(drawn) * F64(backward))
    expect walking.all(pixels => pixels > 0) and running.all(pixels => pixels > 0)
    expect running.sum() >= 0.75 * walking.sum()
  }
}

fn recoloured(colours: Colours, ink: Ink) -> Colours {
  match ink {
    :hair => Colours { ..colours, hair: 0x00ff00 }
    :skin => Colours { ..colours, skin: 0x00ff00 }
    :shirt => Colours { ..colours, shirt: 0x00ff00 }
    :trousers => Colours { ..colours, trousers: 0x00ff00 }
    :hat => Colours { ..colours, hat: 0x00ff00 }
    else => panic("the customer doesn't choose that colour")
  }
}

test "each of his colours goes on its own part of him, and of the barber's row only on the heap" {
  var victim = customer.visit(9, 40)
  before = draw(victim, :bare)
  ink = each(Ink.hair, :skin, :shirt, :trousers, :hat)
  victim.customer.looks.colours = recoloured(victim.customer.looks.colours, ink)
  after = draw(victim, :bare)
  for row in 0..16 {
    for number, drawn in frames_in(victim, row) {
      for dot in dots(drawn) {
        // A nose is reddened skin, and stubble is skin with bristles of hair.
        if dot.ink == :stubble and ink is :hair | :skin { continue }
        is_that_part = dot.ink == ink or (dot.ink == :nose and ink == :skin)
        (x, y) = (number * 128 + dot.column, row * 104 + dot.row)
        has_changed = after.at(x, y) != before.at(x, y)
        expect has_changed == (is_that_part and (row != 11 or ink == :hair))
      }
    }
  }
}
