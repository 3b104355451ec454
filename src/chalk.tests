import shading { vec3 }

test "a sprite's pixels are never the slate's colour, and no others change" {
  colours = customer.visit(each(0..3), 0).customer.looks.colours
  var frame = Canvas(0)
  for i, ink in Ink.all { frame.ball(vec3(F32(i * 7 - 48), 30, F32(i * 5)), 8, ink) }

  var sheet = Picture(canvas.width + 9, canvas.height + 9, slate)
  draw(edit sheet, 5, 3, frame, colours)
  for y in 0..sheet.height {
    for x in 0..sheet.width {
      expect (sheet.at(x, y) == picture.to_pixel(slate)) == (frame.at(x - 5, y - 3) is none)
    }
  }
}
