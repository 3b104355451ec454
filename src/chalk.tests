import shading { vec3 }
import ./canvas { Ink }
import ./customer { Stick }
import ./frames { dots }

test "a sprite's pixels are never the slate's colour, and no others change" {
  colours = customer.visit(each(0..3), 0).customer.looks.colours
  var frame = Canvas(0)
  for i, ink in Ink.all { frame.ball(vec3(F32(i * 7 - 48), 30, F32(i * 5)), 8, ink) }

  var sheet = Picture(canvas.width + 9, canvas.height + 9, slate)
  draw(edit sheet, 5, 3, frame, colours)
  for y in 0..sheet.height {
    for x in 0..sheet.width {
      expect (sheet.at(x, y) == slate_pixel) == (frame.at(x - 5, y - 3) is none)
    }
  }
}

fn swatch(ink: Ink, colours: Colours) -> List<Pixel> {
  var frame = Canvas(0)
  frame.ball(vec3(0, 30, 0), 10, ink)
  var sheet = Picture(canvas.width, canvas.height, slate)
  draw(edit sheet, 0, 0, frame, colours)
  dots(frame).map(dot => sheet.at(dot.column, dot.row))
}

// Chalk is dimmed by the slate and paled by its dust, but a firm stroke is close to the stick.
fn is_close(pixel: Pixel, stick: Stick) -> Bool {
  [_, red, green, blue] = u32(stick).be_bytes()
  [(pixel[0], red), (pixel[1], green), (pixel[2], blue)].all(
    ((a, b)) => (Int(a) - Int(b)).abs() <= 16
  )
}

test "each part of him comes out in the colour that he was given" (seed: Int) {
  colours = customer.visit(seed, 0).customer.looks.colours
  parts = [
    (Ink.hair, colours.hair),
    (Ink.skin, colours.skin),
    (Ink.shirt, colours.shirt),
    (Ink.trousers, colours.trousers),
    (Ink.hat, colours.hat),
  ]

  for (ink, stick) in parts {
    pixels = swatch(ink, colours)

    // Most of a ball is outline, shadow or highlight.
    expect pixels.count(pixel => is_close(pixel, stick)) * 10 > pixels.size
  }
}

test "stubble is mostly his skin's colour, with bristles of his hair's" {
  colours = customer.visit(9, 0).customer.looks.colours
  plain = swatch(:stubble, colours)
  dyed = swatch(:stubble, Colours { ..colours, hair: 0x00ff00 })
  tanned = swatch(:stubble, Colours { ..colours, skin: 0x00ff00 })
  is_bristle = List.filled_by(plain.size, i => dyed[i] != plain[i])
  expect plain.size / 5 < is_bristle.count(is_so => is_so) < plain.size / 3
  for i, pixel in plain { expect (tanned[i] == pixel) == is_bristle[i] }
}
