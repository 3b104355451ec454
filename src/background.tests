import ./customer
import ./sheet

test "a colour is red, green and blue, in either case, with or without a #" {
  for text in ["0a80ff", "#0a80ff", "0A80FF", "#0A80fF"] {
    expect Background.read(text) == Background { pixel: [10, 128, 255] }
  }
}

test "no other form is a colour" {
  forms = [
    "", "#", "f0f", "#f0f", "ff00", "ff00f", "#ff00f", "ff00ff0", "ff00ff00", "#ff00ff00",
    "magenta", "ff00fg", "0xff00ff", "0xff00", "##ff00ff", "ff00ff#", "+f00ff", "ff_0ff", " ff00ff",
    "ff00ff\n", "ff 0ff", "ff00é",
  ]

  for text in forms { expect Background.read(text) is none }
}

test "a colour is written in lower case after a #, and reads back" (colour: Background) {
  digits = colour.pixel.map(level => Int(level).hex(2)).join("")
  expect "{colour}" == "#{digits}".lower_ascii()
  expect Background.read("{colour}") == colour
}

fn painted_row(pixels: [Pixel], background: Pixel) -> List<Pixel> {
  var page = Picture(pixels.size, 1, chalk.slate)
  for x, pixel in pixels { page.put_pixel(x, 0, pixel) }
  Background { pixel: background }.paint(edit page)
  List.filled_by(pixels.size, x => page.at(x, 0))
}

test "the slate is painted, and no other colour, however near to it" {
  expect painted_row([[0x25, 0x2d, 0x33], [0x25, 0x2d, 0x32], [255, 0, 254]], [255, 0, 255])
    == [[255, 0, 255], [0x25, 0x2d, 0x32], [255, 0, 254]]
}

test "chalk of the background's own colour moves by one level, even from either end" {
  expect painted_row([[0x25, 0x2d, 0x33], [0, 0, 0]], [0, 0, 0]) == [[0, 0, 0], [0, 0, 1]]
  expect painted_row([[255, 255, 255]], [255, 255, 255]) == [[255, 255, 254]]
}

test "a game that takes out the background finds no hole in him, even in a colour of his own" {
  // The first three are colours that he has, with how many of his pixels have each.
  (pixel, his): (Pixel, Int) = each(
    ([0x1a, 0x1e, 0x26], 4756),
    ([0xe5, 0x7d, 0x74], 1012),
    ([0xa1, 0xe5, 0xff], 5),
    ([0xff, 0x00, 0xff], 0),
    ([0x25, 0x2d, 0x33], 0),
  )

  on_slate = sheet.draw(customer.visit(9, 40), :bare)
  var page = copy on_slate, empty = 0, moved = 0
  Background { pixel }.paint(edit page)
  for y in 0..1664 {
    for x in 0..1536 {
      (before, after) = (on_slate.at(x, y), page.at(x, y))
      expect (after == pixel) == (before == [0x25, 0x2d, 0x33])
      if after == pixel {
        empty += 1
      } else if after != before {
        expect before == pixel and after[..2] == before[..2]
        expect (Int(after[2]) - Int(before[2])).abs() == 1
        moved += 1
      }
    }
  }

  expect (empty, moved) == (2_318_813, his)
}
