// The flat colour behind a game's sprites. They're always drawn and trimmed on slate, which is only
// then painted over, so the colour can't tint them or move them.
import codec
import ./chalk
import ./picture { Picture, Pixel }

pub data Background { pixel: Pixel }

pub Background is Shown {
  fn text(self) -> Text { "#{codec.hex(@pixel)}" }
}

pub Background is FromText {
  misfit = "has to be six hexadecimal digits, such as ff00ff or '#FF00FF'"

  fn read(text: Str) -> Background? {
    [red, green, blue] = try codec.from_hex(text.trim_prefix("#")) else return none
    Background { pixel: [red, green, blue] }
  }
}

// Without --background, the slate is left as it is.
pub const default = Background { pixel: chalk.slate_pixel }

// Paints the empty space of a bare sheet or an atlas.
pub fn Background.paint(self, edit page: Picture) uses nothing {
  claim page.width == old page.width and page.height == old page.height
  claim every y in 0..page.height {
    every x in 0..page.width { page.at(x, y) == on_background((old page).at(x, y), @pixel) }
  }

  // A game that takes this colour out removes all of the empty space, and none of him.
  claim every y in 0..page.height {
    every x in 0..page.width {
      (page.at(x, y) == @pixel) == chalk.is_slate((old page).at(x, y))
    }
  }

  if @pixel == chalk.slate_pixel { return }
  for y in 0..page.height {
    for x in 0..page.width {
      invariant is_painted_up_to(x, y, page, old page, @pixel)

      page.put_pixel(x, y, @painted(page.at(x, y)))
    }
  }
}

// What a pixel that was drawn on slate becomes, by README.md and NOTES.md.
spec fn on_background(drawn: Pixel, colour: Pixel) -> Pixel {
  if chalk.is_slate(drawn) { return colour }
  if drawn != colour { return drawn }
  [drawn[0], drawn[1], if drawn[2] % 2 == 0 { drawn[2] + 1 } else { drawn[2] - 1 }]
}

spec fn is_painted_up_to(
  column: Int,
  row: Int,
  page: Picture,
  before: Picture,
  colour: Pixel,
) -> Bool {
  page.width == before.width and page.height == before.height and every y in 0..page.height {
    every x in 0..page.width {
      is_reached = y < row or (y == row and x < column)
      page.at(x, y)
        == if is_reached { on_background(before.at(x, y), colour) } else { before.at(x, y) }
    }
  }
}

// A game makes the background's colour transparent. So where his chalk has that very colour, it's
// moved by one level of blue, which is too little to see.
fn Background.painted(self, drawn: Pixel) -> Pixel {
  if drawn == chalk.slate_pixel { return @pixel }
  [red, green, blue] = drawn
  if drawn == @pixel { [red, green, blue ^ 1] } else { drawn }
}
