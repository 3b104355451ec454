import ./customer
import ./hair { Seconds }
import ./sheet

fn bare_sheet(seed: Int, cut: Seconds) -> Picture { sheet.draw(customer.visit(seed, cut), :bare) }

test "a box takes in every pixel, even a stray one or one in a corner of its cell" {
  var bare = Picture(12 * 128, 2 * 104, chalk.slate)
  bare.put_shade(128 + 5, 104 + 70, chalk.white)
  expect trim(bare, 13) == Rect { x: 5, y: 70, w: 1, h: 1 }
  bare.put_shade(128 + 90, 104 + 7, chalk.white)
  expect trim(bare, 13) == Rect { x: 5, y: 7, w: 86, h: 64 }
  bare.put_shade(0, 103, chalk.white)
  bare.put_shade(127, 0, chalk.white)
  expect trim(bare, 0) == Rect { x: 0, y: 0, w: 128, h: 104 }
}

test "seed 9's frames are trimmed to these boxes" {
  boxes = pack(bare_sheet(9, 40)).boxes
  expect boxes.size == 192
  expect boxes[0] == Rect { x: 32, y: 32, w: 91, h: 66 }
  expect boxes[24] == Rect { x: 41, y: 40, w: 36, h: 58 }
  expect boxes[89] == Rect { x: 44, y: 35, w: 39, h: 60 }
  expect boxes[131] == Rect { x: 28, y: 36, w: 62, h: 62 }  // This takes in the fallen hat.
}

test "the picture is 1024 wide, and mostly boxes" {
  (seed, cut, most) = each((9, 40, 768), (11, 0, 1024), (85, 60, 512))
  Atlas { picture: page, places, .. } = pack(bare_sheet(seed, cut))
  expect page.width == 1024 and page.height <= most
  expect places.sum(place => place.w * place.h) * 10 >= page.width * page.height * 8
}

test "moving each frame back to its cell rebuilds the sheet, and leaves the atlas empty" {
  (seed, cut) = each((9, 40), (11, 0), (85, 60), (23, 50))
  bare = bare_sheet(seed, cut)
  atlas = pack(bare)
  var page = copy atlas.picture, rebuilt = Picture(1536, 1664, chalk.slate)
  for cell, box in atlas.boxes {
    place = atlas.places[cell]
    for y in 0..place.h {
      for x in 0..place.w {
        pixel = page.at(place.x + x, place.y + y)
        rebuilt.put_pixel(cell % 12 * 128 + box.x + x, cell / 12 * 104 + box.y + y, pixel)
        page.put_shade(place.x + x, place.y + y, chalk.slate)
      }
    }
  }

  expect rebuilt.ppm() == bare.ppm()
  expect page.ppm() == Picture(1024, page.height, chalk.slate).ppm()
}
