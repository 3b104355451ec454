// Lays the animations out, one to a row.
import ./barber
import ./board
import ./canvas { Canvas }
import ./chalk
import ./comb_over
import ./customer { Victim }
import ./gait
import ./hat
import ./mirror
import ./picture { Picture }
import ./pose { FrameNumber, frame_count }

pub table Row | caption: Str {
  mirror      | "THE MIRROR"
  walk_down   | "WALK DOWN"
  walk_left   | "WALK LEFT"
  walk_right  | "WALK RIGHT"
  walk_up     | "WALK UP"
  run_down    | "RUN DOWN"
  run_left    | "RUN LEFT"
  run_right   | "RUN RIGHT"
  run_up      | "RUN UP"
  comb_over   | "COMB OVER"
  hat         | "THE HAT"
  barber      | "THE BARBER"
}

// A chalkboard has one more column, for captions, and one more row, for its footer. They go on the
// right and at the bottom, so that the frames are in the same places on either.
pub type Backdrop = chalkboard | bare

pub fn frame(victim: Victim, row: Row, number: FrameNumber) -> Canvas {
  phase = F32(number) / F32(frame_count)
  match row {
    :mirror => mirror.draw(victim, number)
    :walk_down => gait.draw(victim, :walk, :down, phase)
    :walk_left => gait.draw(victim, :walk, :left, phase)
    :walk_right => gait.draw(victim, :walk, :right, phase)
    :walk_up => gait.draw(victim, :walk, :up, phase)
    :run_down => gait.draw(victim, :run, :down, phase)
    :run_left => gait.draw(victim, :run, :left, phase)
    :run_right => gait.draw(victim, :run, :right, phase)
    :run_up => gait.draw(victim, :run, :up, phase)
    :comb_over => comb_over.draw(victim, number)
    :hat => hat.draw(victim, number)
    :barber => barber.draw(victim, number)
  }
}

pub fn draw(victim: Victim, backdrop: Backdrop) -> Picture {
  var sheet = blank(victim, backdrop)
  for row in Row.all {
    looks = if row == :barber { barber.looks(victim) } else { victim.customer.looks }
    for number in 0..frame_count {
      (left, top) = (number * canvas.width, Int(row) * canvas.height)
      sprite = frame(victim, row, number)
      if backdrop == :chalkboard { board.dust(edit sheet, left, top, sprite, looks.colours) }
      chalk.draw(edit sheet, left, top, sprite, looks.colours)
    }
  }

  sheet
}

fn blank(victim: Victim, backdrop: Backdrop) -> Picture {
  (width, height) = (frame_count * canvas.width, Row.all.size * canvas.height)
  if backdrop == :bare { return Picture(width, height, chalk.slate) }

  var sheet = Picture(width + canvas.width, height + canvas.height, chalk.slate)
  board.smear(edit sheet)
  for row in Row.all {
    board.caption(edit sheet, width, Int(row) * canvas.height, row.caption)
  }

  board.footer(edit sheet, height, victim)
  sheet
}
