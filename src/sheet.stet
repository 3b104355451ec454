// Lays the animations out, one to a row.
import ./barber
import ./board
import ./canvas { Canvas }
import ./chalk
import ./comb_over
import ./customer { Victim }
import ./gait
import ./hat
import ./mirror
import ./picture { Picture }
import ./pose { FrameNumber, frame_count }
import ./stand

// A game shows each frame for `milliseconds`, and moves him `speed` pixels. It knows a row by its
// name here.
pub table Row | caption: Str  | milliseconds: Int | speed: Int | loops: Bool {
  mirror      | "THE MIRROR"  | 167               | 0          | false
  walk_down   | "WALK DOWN"   | 83                | 2          | true
  walk_left   | "WALK LEFT"   | 83                | 2          | true
  walk_right  | "WALK RIGHT"  | 83                | 2          | true
  walk_up     | "WALK UP"     | 83                | 2          | true
  run_down    | "RUN DOWN"    | 83                | 4          | true
  run_left    | "RUN LEFT"    | 83                | 4          | true
  run_right   | "RUN RIGHT"   | 83                | 4          | true
  run_up      | "RUN UP"      | 83                | 4          | true
  comb_over   | "COMB OVER"   | 167               | 0          | false
  hat         | "THE HAT"     | 167               | 0          | false
  barber      | "THE BARBER"  | 83                | 0          | true
  stand_down  | "STAND DOWN"  | 167               | 0          | true
  stand_left  | "STAND LEFT"  | 167               | 0          | true
  stand_right | "STAND RIGHT" | 167               | 0          | true
  stand_up    | "STAND UP"    | 167               | 0          | true
}

// A chalkboard has one more column, for captions, and one more row, for its footer. They go on the
// right and at the bottom, so that the frames are in the same places on either.
pub type Backdrop = chalkboard | bare

pub fn frame(victim: Victim, row: Row, number: FrameNumber) -> Canvas {
  phase = F32(number) / F32(frame_count)
  match row {
    :mirror => mirror.draw(victim, number)
    :walk_down => gait.draw(victim, :walk, :down, phase)
    :walk_left => gait.draw(victim, :walk, :left, phase)
    :walk_right => gait.draw(victim, :walk, :right, phase)
    :walk_up => gait.draw(victim, :walk, :up, phase)
    :run_down => gait.draw(victim, :run, :down, phase)
    :run_left => gait.draw(victim, :run, :left, phase)
    :run_right => gait.draw(victim, :run, :right, phase)
    :run_up => gait.draw(victim, :run, :up, phase)
    :comb_over => comb_over.draw(victim, number)
    :hat => hat.draw(victim, number)
    :barber => barber.draw(victim, number)
    :stand_down => stand.draw(victim, :down, number)
    :stand_left => stand.draw(victim, :left, number)
    :stand_right => stand.draw(victim, :right, number)
    :stand_up => stand.draw(victim, :up, number)
  }
}

pub fn draw(victim: Victim, backdrop: Backdrop) -> Picture uses nothing {
  claim if backdrop == :bare { is_bare_sheet(result, victim, cells_drawn: 192) }

  var sheet = blank(victim, backdrop)
  for done, row in Row.all {
    invariant if backdrop == :bare { is_bare_sheet(sheet, victim, done * 12) }

    looks = if row == :barber { barber.looks(victim) } else { victim.customer.looks }
    for number in 0..frame_count {
      invariant if backdrop == :bare { is_bare_sheet(sheet, victim, done * 12 + number) }

      (left, top) = (number * canvas.width, Int(row) * canvas.height)
      sprite = frame(victim, row, number)
      if backdrop == :chalkboard { board.dust(edit sheet, left, top, sprite, looks.colours) }
      chalk.draw(edit sheet, left, top, sprite, looks.colours)
    }
  }

  sheet
}

// There are 16 rows of 12 cells, each 128 by 104. Once a cell is drawn, it has the slate's colour
// just where its own frame is empty. The numbers are README.md's, so that this checks the code's.
spec fn is_bare_sheet(sheet: Picture, victim: Victim, cells_drawn: Int) -> Bool {
  sheet.width == 12 * 128 and sheet.height == 16 * 104 and every y in 0..16 * 104 {
    every x in 0..12 * 128 {
      (row, number) = (y / 104, x / 128)
      is_empty = frame(victim, Row.all[row], number).at(x % 128, y % 104) is none
      chalk.is_slate(sheet.at(x, y)) == (is_empty or row * 12 + number >= cells_drawn)
    }
  }
}

fn blank(victim: Victim, backdrop: Backdrop) -> Picture {
  (width, height) = (frame_count * canvas.width, Row.all.size * canvas.height)
  if backdrop == :bare { return Picture(width, height, chalk.slate) }

  var sheet = Picture(width + canvas.width, height + canvas.height, chalk.slate)
  board.smear(edit sheet)
  for row in Row.all {
    board.caption(edit sheet, width, Int(row) * canvas.height, row.caption)
  }

  board.footer(edit sheet, height, victim)
  sheet
}
