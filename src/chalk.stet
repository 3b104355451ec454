// Colours a frame in, as if with dusty chalk on slate.
import shading { Rgb }
import ./canvas { Canvas, Dab, Ink }
import ./customer { Colours }
import ./picture { Picture, colour }

// No sprite has a pixel of this colour, so a game can treat it as transparent.
pub const slate = colour(0x252d33)

pub const white = colour(0xf4f1e6)

// Eyes and creases are darker than the slate, so that they don't turn into holes.
const charcoal = colour(0x1a1e26)

// Draws the frame with its top left corner at (left, top). It touches only the sprite's own pixels.
pub fn draw(edit sheet: Picture, left: Int, top: Int, frame: Canvas, colours: Colours) {
  for row in 0..canvas.height {
    for column in 0..canvas.width {
      dab = frame.at(column, row) else continue
      sheet.set(left + column, top + row, shade(frame, column, row, dab, colours))
    }
  }
}

// How well the slate takes chalk at this spot, from 0 to 1. It runs in short slanting strokes.
pub fn grain(x: Int, y: Int) -> F32 {
  0.55 * shading.random((x + y) * 4099 + x / 4) + 0.45 * shading.random(y * 65_537 + x)
}

// The grain depends on the place in the frame and not on the sheet, so that it doesn't flicker.
fn shade(frame: Canvas, column: Int, row: Int, dab: Dab, colours: Colours) -> Rgb {
  if dab.ink == :slate { return charcoal }
  neighbours = [
    frame.at(column - 1, row),
    frame.at(column + 1, row),
    frame.at(column, row - 1),
    frame.at(column, row + 1),
  ]

  is_outline = neighbours.any(other => other is none)
  is_crease = neighbours.any(other => other is some(near) and near.depth > dab.depth + 3.2)
  is_hatched = (column + row) % 3 == 0
  tooth = grain(column, row)
  pressure: F32 = if is_outline {
    0.95
  } else if dab.ink is :white | :water | :yellow {
    0.98
  } else if is_crease {
    0.42
  } else if dab.light < 0.25 {
    if is_hatched { 0.48 } else { 0.7 }
  } else if dab.light < 0.6 and is_hatched {
    0.76
  } else {
    0.92
  }

  paleness: F32 = if dab.light > 0.93 { 0.36 } else if is_outline { 0.24 } else { 0.08 }
  stick = stick_for(dab.ink, colours, column, row).mix(white, paleness)
  slate.mix(stick, pressure * (1.12 - 0.55 * tooth * tooth))
}

pub fn stick_for(ink: Ink, colours: Colours, column: Int, row: Int) -> Rgb {
  match ink {
    :hair => colour(colours.hair)
    :skin => colour(colours.skin)
    :nose => colour(colours.skin).mix(colour(0xe8626a), 0.45)
    :stubble => {
      is_bristle = column % 2 == 0 and (row + column / 2) % 2 == 0
      if is_bristle { colour(colours.hair) * 0.55 } else { colour(colours.skin).mix(white, 0.3) }
    }
    :shirt => colour(colours.shirt)
    :trousers => colour(colours.trousers)
    :hat => colour(colours.hat)
    :leather => colour(0xc48f62)
    :white => white
    :slate => charcoal
    :red => colour(0xe8626a)
    :yellow => colour(0xf7e27a)
    :water => colour(0x8fd4f7)
    :steel => colour(0xb4c0cb)
    :glass => colour(0x3f6275)
  }
}
