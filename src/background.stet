// The flat colour behind a game's sprites. They're always drawn and trimmed on slate, which is only
// then painted over, so the colour can't tint them or move them.
import codec
import ./chalk
import ./picture { Picture, Pixel }

pub data Background { pixel: Pixel }

pub Background is Shown {
  fn text(self) -> Text { "#{codec.hex(@pixel)}" }
}

pub Background is FromText {
  misfit = "has to be six hexadecimal digits, such as ff00ff or '#FF00FF'"

  fn read(text: Str) -> Background? {
    [red, green, blue] = try codec.from_hex(text.trim_prefix("#")) else return none
    Background { pixel: [red, green, blue] }
  }
}

pub const slate = Background { pixel: picture.to_pixel(chalk.slate) }

// Paints the empty space of a bare sheet or an atlas.
pub fn Background.paint(self, edit page: Picture) uses nothing {
  if self == slate { return }
  for y in 0..page.height {
    for x in 0..page.width { page.put(x, y, @painted(page.at(x, y))) }
  }
}

// A game makes the background's colour transparent. So where his chalk has that very colour, it's
// moved by one level of blue, which is too little to see.
fn Background.painted(self, drawn: Pixel) -> Pixel {
  if drawn == slate.pixel { return @pixel }
  [red, green, blue] = drawn
  if drawn == @pixel { [red, green, blue ^ 1] } else { drawn }
}
