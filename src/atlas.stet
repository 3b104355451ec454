// Cuts the frames out of a bare sheet, and packs them into one small picture.
import ./canvas
import ./chalk
import ./packing { Rect }
import ./picture { Picture, Pixel }
import ./pose { frame_count }

// Each frame has a box in its cell and a place in the picture. Both lists are in the sheet's order.
pub data Atlas { picture: Picture, boxes: List<Rect>, places: List<Rect> }

pub fn pack(sheet: Picture) -> Atlas uses nothing {
  require sheet.width == 12 * 128, sheet.height == 16 * 104

  claim result.boxes.size == 192 and result.places.size == 192
  claim result.picture.width == 1024
    and packing.is_well_spaced(result.places, result.picture.height)
  claim every cell, box in result.boxes { is_trimmed_to(box, sheet, cell) }
  claim every cell, box in result.boxes {
    is_copied(box, sheet, cell, result.places[cell], result.picture)
  }

  claim is_blank_around(result.places, result.picture)

  cell_count = sheet.height / canvas.height * frame_count
  boxes = List.filled_by(cell_count, cell => trim(sheet, cell))
  layout = packing.pack(boxes)
  var page = Picture(packing.page_width, layout.height, chalk.slate)
  for cell, box in boxes {
    invariant every done in 0..cell {
      is_copied(boxes[done], sheet, done, layout.places[done], page)
    }

    (left, top) = corner_of(cell)
    paste(edit page, layout.places[cell], sheet, left + box.x, top + box.y)
  }

  Atlas { picture: page, boxes, places: layout.places }
}

// The numbers are README.md's, so that this checks the code's.
spec fn in_cell(sheet: Picture, cell: Int, x: Int, y: Int) -> Pixel {
  sheet.at(cell % 12 * 128 + x, cell / 12 * 104 + y)
}

spec fn is_in(box: Rect, x: Int, y: Int) -> Bool {
  box.x <= x < box.x + box.w and box.y <= y < box.y + box.h
}

// The cell has only slate outside the box, and the sprite reaches all four of its sides.
spec fn is_trimmed_to(box: Rect, sheet: Picture, cell: Int) -> Bool {
  0 <= box.x < box.x + box.w <= 128
    and 0 <= box.y < box.y + box.h <= 104
    and every y in 0..104 {
      every x in 0..128 {
        is_in(box, x, y) or chalk.is_slate(in_cell(sheet, cell, x, y))
      }
    }
    and is_column_used(sheet, cell, box.x)
    and is_column_used(sheet, cell, box.x + box.w - 1)
    and is_line_used(sheet, cell, box.y)
    and is_line_used(sheet, cell, box.y + box.h - 1)
}

spec fn is_column_used(sheet: Picture, cell: Int, x: Int) -> Bool {
  any y in 0..104 { not chalk.is_slate(in_cell(sheet, cell, x, y)) }
}

spec fn is_line_used(sheet: Picture, cell: Int, y: Int) -> Bool {
  any x in 0..128 { not chalk.is_slate(in_cell(sheet, cell, x, y)) }
}

// The place on the page has just what the box in the cell has, the same way up.
spec fn is_copied(box: Rect, sheet: Picture, cell: Int, place: Rect, page: Picture) -> Bool {
  place.w == box.w and place.h == box.h and every y in place.y..place.y + place.h {
    every x in place.x..place.x + place.w {
      page.at(x, y) == in_cell(sheet, cell, x - place.x + box.x, y - place.y + box.y)
    }
  }
}

spec fn is_blank_around(places: [Rect], page: Picture) -> Bool {
  every y in 0..page.height {
    every x in 0..page.width {
      chalk.is_slate(page.at(x, y)) or any place in places { is_in(place, x, y) }
    }
  }
}

fn corner_of(cell: Int) -> (Int, Int) {
  (cell % frame_count * canvas.width, cell / frame_count * canvas.height)
}

// The tightest box around a cell's sprite, measured from the cell's top left corner.
fn trim(sheet: Picture, cell: Int) -> Rect {
  require sheet.width == 12 * 128, 0 <= cell < sheet.height / 104 * 12

  claim is_trimmed_to(result, sheet, cell)

  (left, top) = corner_of(cell)
  var first_x = canvas.width, first_y = canvas.height, last_x = -1, last_y = -1
  for y in 0..canvas.height {
    for x in 0..canvas.width {
      invariant (first_x == 128 and first_y == 104 and last_x == -1 and last_y == -1)
        or (0 <= first_x <= last_x < 128
          and 0 <= first_y <= last_y < 104
          and is_column_used(sheet, cell, first_x)
          and is_column_used(sheet, cell, last_x)
          and is_line_used(sheet, cell, first_y)
          and is_line_used(sheet, cell, last_y))

      if sheet.at(left + x, top + y) == chalk.slate_pixel { continue }
      (first_x, last_x) = (min(first_x, x), max(last_x, x))
      (first_y, last_y) = (min(first_y, y), max(last_y, y))
    }
  }

  if last_x < 0 { panic("every frame has someone in it") }
  Rect { x: first_x, y: first_y, w: last_x - first_x + 1, h: last_y - first_y + 1 }
}

// Fills `place` with the part of the sheet whose top left corner is (left, top).
fn paste(edit page: Picture, place: Rect, sheet: Picture, left: Int, top: Int) {
  require 0 <= place.x < place.x + place.w <= page.width,
    0 <= place.y < place.y + place.h <= page.height
  require 0 <= left <= sheet.width - place.w, 0 <= top <= sheet.height - place.h

  claim is_pasted_up_to(0, place.h, page, old page, place, sheet, left, top)

  for y in 0..place.h {
    for x in 0..place.w {
      invariant is_pasted_up_to(x, y, page, old page, place, sheet, left, top)

      page.put_pixel(place.x + x, place.y + y, sheet.at(left + x, top + y))
    }
  }
}

spec fn is_pasted_up_to(
  column: Int,
  line: Int,
  page: Picture,
  before: Picture,
  place: Rect,
  sheet: Picture,
  left: Int,
  top: Int,
) -> Bool {
  page.width == before.width and page.height == before.height and every y in 0..page.height {
    every x in 0..page.width {
      (across, down) = (x - place.x, y - place.y)
      is_reached = is_in(place, x, y) and (down < line or (down == line and across < column))
      page.at(x, y)
        == if is_reached { sheet.at(left + across, top + down) } else { before.at(x, y) }
    }
  }
}
