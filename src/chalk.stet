// Colours a frame in, as if with dusty chalk on slate.
import shading { Rgb }
import ./canvas { Canvas, Dab, Ink }
import ./customer { Colours }
import ./picture { Picture, Pixel, colour }

// Everything is drawn on this colour. No sprite has a pixel of it, so it marks the empty space,
// which background.stet may later paint over.
pub const slate = colour(0x252d33)
pub const slate_pixel = picture.to_pixel(slate)

pub const white = colour(0xf4f1e6)

// His eyes and mouth are darker than the slate, so that they aren't taken for empty space.
const charcoal = colour(0x1a1e26)

// The numbers are README.md's, written out again so that the claims check `slate`.
pub spec fn is_slate(pixel: Pixel) -> Bool {
  pixel[0] == 0x25 and pixel[1] == 0x2d and pixel[2] == 0x33
}

// Draws the frame with its top left corner at (left, top).
pub fn draw(edit sheet: Picture, left: Size, top: Size, frame: Canvas, colours: Colours) {
  claim sheet.width == old sheet.width and sheet.height == old sheet.height

  // None of the sprite's pixels is left in the slate's colour, and no other pixel changes.
  claim every y in 0..sheet.height {
    every x in 0..sheet.width {
      if frame.at(x - left, y - top) is none {
        sheet.at(x, y) == (old sheet).at(x, y)
      } else {
        not is_slate(sheet.at(x, y))
      }
    }
  }

  for row in 0..canvas.height {
    for column in 0..canvas.width {
      invariant is_drawn_up_to(column, row, sheet, old sheet, left, top, frame)

      dab = frame.at(column, row) else continue
      sheet.put_shade(left + column, top + row, shade(frame, column, row, dab, colours))
    }
  }
}

spec fn is_drawn_up_to(
  column: Int,
  row: Int,
  sheet: Picture,
  before: Picture,
  left: Size,
  top: Size,
  frame: Canvas,
) -> Bool {
  sheet.width == before.width and sheet.height == before.height and every y in 0..sheet.height {
    every x in 0..sheet.width {
      is_reached = y - top < row or (y - top == row and x - left < column)
      if is_reached and frame.at(x - left, y - top) is not none {
        not is_slate(sheet.at(x, y))
      } else {
        sheet.at(x, y) == before.at(x, y)
      }
    }
  }
}

// How well the slate takes chalk at this spot, from 0 to 1. It runs in short slanting strokes.
pub fn grain(x: Int, y: Int) -> F32 {
  claim 0 <= result <= 1.01

  0.55 * shading.random((x + y) * 4099 + x / 4) + 0.45 * shading.random(y * 65_537 + x)
}

// The grain depends on the place in the frame and not on the sheet, so that it doesn't flicker.
fn shade(frame: Canvas, column: Int, row: Int, dab: Dab, colours: Colours) -> Rgb {
  claim not is_slate(picture.to_pixel(result))

  if dab.ink == :charcoal { return charcoal }
  neighbours = [
    frame.at(column - 1, row),
    frame.at(column + 1, row),
    frame.at(column, row - 1),
    frame.at(column, row + 1),
  ]

  is_outline = neighbours.any(other => other is none)
  is_crease = neighbours.any(other => other is some(near) and near.depth > dab.depth + 3.2)
  is_hatched = (column + row) % 3 == 0
  tooth = grain(column, row)
  pressure: F32 = if is_outline {
    0.95
  } else if dab.ink is :white | :water | :yellow {
    0.98
  } else if is_crease {
    0.42
  } else if dab.light < 0.25 {
    if is_hatched { 0.48 } else { 0.7 }
  } else if dab.light < 0.6 and is_hatched {
    0.76
  } else {
    0.92
  }

  paleness: F32 = if dab.light > 0.93 { 0.36 } else if is_outline { 0.24 } else { 0.08 }
  stick = stick_for(dab.ink, colours, column, row).mix(white, paleness)
  stroke(stick, pressure * (1.12 - 0.55 * tooth * tooth))
}

// Even the faintest stroke of the least green stick is greener than the slate.
fn stroke(stick: Rgb, cover: F32) -> Rgb {
  proved require 0.25 <= stick.g <= 1.1 and 0.2 <= cover <= 1.2

  claim 0.19 <= result.g <= 2

  slate.mix(stick, cover)
}

pub fn stick_for(ink: Ink, colours: Colours, column: Int, row: Int) -> Rgb {
  claim if ink != :charcoal { 0.2 <= result.g <= 1.01 }

  match ink {
    :hair => colour(colours.hair)
    :skin => colour(colours.skin)
    :nose => colour(colours.skin).mix(colour(0xe8626a), 0.45)
    :stubble => {
      is_bristle = column % 2 == 0 and (row + column / 2) % 2 == 0
      if is_bristle { colour(colours.hair) * 0.55 } else { colour(colours.skin).mix(white, 0.3) }
    }
    :shirt => colour(colours.shirt)
    :trousers => colour(colours.trousers)
    :hat => colour(colours.hat)
    :leather => colour(0xc48f62)
    :white => white
    :charcoal => charcoal
    :red => colour(0xe8626a)
    :yellow => colour(0xf7e27a)
    :water => colour(0x8fd4f7)
    :steel => colour(0xb4c0cb)
    :glass => colour(0x3f6275)
  }
}
