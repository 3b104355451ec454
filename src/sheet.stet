// Lays the animations out, one to a row.
import ./barber
import ./canvas { Canvas }
import ./chalk
import ./comb_over
import ./customer { Victim }
import ./gait
import ./hat
import ./mirror
import ./picture { Picture }
import ./pose { FrameNumber, frame_count }

pub type Row =
  | mirror
  | walk_down
  | walk_left
  | walk_right
  | walk_up
  | run_down
  | run_left
  | run_right
  | run_up
  | comb_over
  | hat
  | barber

pub fn frame(victim: Victim, row: Row, number: FrameNumber) -> Canvas {
  phase = F32(number) / F32(frame_count)
  match row {
    :mirror => mirror.draw(victim, number)
    :walk_down => gait.draw(victim, :walk, :down, phase)
    :walk_left => gait.draw(victim, :walk, :left, phase)
    :walk_right => gait.draw(victim, :walk, :right, phase)
    :walk_up => gait.draw(victim, :walk, :up, phase)
    :run_down => gait.draw(victim, :run, :down, phase)
    :run_left => gait.draw(victim, :run, :left, phase)
    :run_right => gait.draw(victim, :run, :right, phase)
    :run_up => gait.draw(victim, :run, :up, phase)
    :comb_over => comb_over.draw(victim, number)
    :hat => hat.draw(victim, number)
    :barber => barber.draw(victim, number)
  }
}

pub fn draw(victim: Victim) -> Picture {
  var sheet = Picture(frame_count * canvas.width, Row.all.size * canvas.height, chalk.slate)
  for row in Row.all {
    looks = if row == :barber { barber.looks(victim) } else { victim.customer.looks }
    for number in 0..frame_count {
      (left, top) = (number * canvas.width, Int(row) * canvas.height)
      chalk.draw(edit sheet, left, top, frame(victim, row, number), looks.colours)
    }
  }

  sheet
}
