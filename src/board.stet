// All of the chalkboard that isn't a sprite: its smears and dust, and what's written on it.
import shading { vec2 }
import ./balance { Lean }
import ./canvas { Canvas }
import ./chalk
import ./customer { Colours, Victim }
import ./lettering
import ./picture { Picture, colour }
import ./space

// Leaves the smears of a board that has been wiped many times, and never washed.
pub fn smear(edit sheet: Picture) {
  for y in 0..sheet.height {
    for x in 0..sheet.width {
      at = vec2(F32(x), F32(y))
      cloud = shading.noise(at / 170)
      streak = shading.noise(vec2(at.x / 130, (at.y + at.x * 0.3 + cloud * 110) / 7))
      sheet.rub(
        x,
        y,
        chalk.white,
        cloud * cloud * (0.03 + 0.05 * streak) + chalk.grain(x, y) * 0.025,
      )
    }
  }
}

// Rules the ground under a frame, and scatters the dust that falls as it's drawn.
pub fn dust(edit sheet: Picture, left: Int, top: Int, frame: Canvas, colours: Colours) {
  for column in 20..canvas.width - 20 {
    (x, y) = (left + column, top + canvas.ground)
    sheet.rub(x, y, chalk.white, 0.4 * chalk.grain(x, y))
  }

  for row in 0..canvas.height {
    for column in 0..canvas.width {
      (x, y) = (left + column, top + row)
      scatter = (y * sheet.width + x) * 3
      across = space.nearest_int((shading.random(scatter) - shading.random(scatter + 1)) * 5)
      down = space.nearest_int(shading.random(scatter + 2).powi(2) * 7) - 2
      source = frame.at(column - across, row - down) else continue
      sheet.rub(x, y, chalk.stick_for(source.ink, colours, x, y), 0.5 * chalk.grain(x, y).powi(2))
    }
  }
}

// Names a row, in the cell whose top left corner is (left, top).
pub fn caption(edit sheet: Picture, left: Int, top: Int, words: Str) {
  lines = words.words().list()
  for index, word in lines {
    at = vec2(F32(left + 18), F32(top + 72 - lines.size * 9 + index * 19))
    lettering.write(edit sheet, word, at, 2, chalk.white)
  }
}

// Writes up the job, in the row of cells that starts at `top`.
pub fn footer(edit sheet: Picture, top: Int, victim: Victim) {
  (y, customer) = (F32(top), victim.customer)
  lettering.line(edit sheet, vec2(24, y + 10), vec2(F32(sheet.width - 24), y + 8), 2, chalk.white)
  lettering.write(
    edit sheet,
    "HALF A HAIRCUT",
    vec2(30, y + 38),
    6,
    colour(customer.looks.colours.hair),
  )
  order = "NO. {victim.seed}: {customer.name}, WHO WORE {customer.style.title}."
  outcome = "POWER FAILED AFTER {victim.cut.with_noun("SECOND", "SECONDS")}. {verdict(victim.lean)}. NO REFUNDS."
  lettering.write(edit sheet, order, vec2(590, y + 36), 2.2, chalk.white)
  lettering.write(edit sheet, outcome, vec2(590, y + 64), 2.2, colour(customer.looks.colours.shirt))
}

pub fn verdict(lean: Lean) -> Str {
  if max(lean.left.abs(), lean.forward.abs()) < balance.tipped_degrees { return "STILL UPRIGHT" }
  if lean.left.abs() >= lean.forward.abs() {
    if lean.left > 0 { "LISTS TO PORT" } else { "LISTS TO STARBOARD" }
  } else {
    if lean.forward > 0 { "ON HIS TOES" } else { "BACK ON HIS HEELS" }
  }
}
