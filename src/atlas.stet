// Cuts the frames out of a bare sheet, and packs them into one small picture.
import ./canvas
import ./chalk
import ./packing { Rect }
import ./picture { Picture }
import ./pose { frame_count }

// Each frame has a box in its cell and a place in the picture. Both lists are in the sheet's order.
pub data Atlas { picture: Picture, boxes: List<Rect>, places: List<Rect> }

pub fn pack(sheet: Picture) -> Atlas uses nothing {
  cell_count = sheet.height / canvas.height * frame_count
  boxes = List.filled_by(cell_count, cell => trim(sheet, cell))
  layout = packing.pack(boxes)
  var page = Picture(packing.page_width, layout.height, chalk.slate)
  for cell, box in boxes {
    (left, top) = corner_of(cell)
    paste(edit page, layout.places[cell], sheet, left + box.x, top + box.y)
  }

  Atlas { picture: page, boxes, places: layout.places }
}

fn corner_of(cell: Int) -> (Int, Int) {
  (cell % frame_count * canvas.width, cell / frame_count * canvas.height)
}

// The tightest box around a cell's sprite, measured from the cell's top left corner.
fn trim(sheet: Picture, cell: Int) -> Rect {
  (left, top) = corner_of(cell)
  background = picture.to_pixel(chalk.slate)
  var first_x = canvas.width, first_y = canvas.height, last_x = -1, last_y = -1
  for y in 0..canvas.height {
    for x in 0..canvas.width {
      if sheet.at(left + x, top + y) == background { continue }
      (first_x, last_x) = (min(first_x, x), max(last_x, x))
      (first_y, last_y) = (min(first_y, y), max(last_y, y))
    }
  }

  if last_x < 0 { panic("every frame has someone in it") }
  Rect { x: first_x, y: first_y, w: last_x - first_x + 1, h: last_y - first_y + 1 }
}

// Fills `place` with the part of the sheet whose top left corner is (left, top).
fn paste(edit page: Picture, place: Rect, sheet: Picture, left: Int, top: Int) {
  for y in 0..place.h {
    for x in 0..place.w {
      page.put(place.x + x, place.y + y, sheet.at(left + x, top + y))
    }
  }
}
