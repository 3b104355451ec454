// Finds places for boxes on a page, with a pixel of space all around each.
import json { Json }

pub const page_width = 1024

// (x, y) is the top left pixel. The fields have the names that a game reads in the atlas's JSON.
pub data Rect is Json { x: Int, y: Int, w: Int, h: Int }

pub data Layout { places: List<Rect>, height: Int }

// Stands the boxes side by side on shelves. The tallest go first, so that those on a shelf are much
// the same height. The places are listed in the order of `boxes`.
pub fn pack(boxes: [Rect]) -> Layout {
  require every box in boxes { 1 <= box.w <= page_width - 2 and 1 <= box.h }

  var places = copy boxes
  var x = 1, shelf = 1, height = 1
  for index in List.filled_by(boxes.size, i => i).sorted_by(i => -boxes[i].h) {
    box = boxes[index]
    if x + box.w >= page_width { (x, shelf) = (1, height) }
    places[index] = Rect { ..box, x, y: shelf }
    x += box.w + 1
    height = max(height, shelf + box.h + 1)
  }

  Layout { places, height }
}
