// Finds places for boxes on a page, with a pixel of space all around each.
import json { Json }

pub const page_width = 1024

// (x, y) is the top left pixel. The fields have the names that a game reads in the atlas's JSON.
pub data Rect is Json { x: Int, y: Int, w: Int, h: Int }

pub data Layout { places: List<Rect>, height: Int }

// Stands the boxes side by side on shelves. The tallest go first, so that those on a shelf are much
// the same height. The places are listed in the order of `boxes`.
pub fn pack(boxes: [Rect]) -> Layout {
  require every box in boxes { 1 <= box.w <= page_width - 2 and 1 <= box.h }

  claim result.places.size == boxes.size
  claim every i, place in result.places { place.w == boxes[i].w and place.h == boxes[i].h }
  claim is_well_spaced(result.places, result.height)

  order = List.filled_by(boxes.size, i => i).sorted_by(i => -boxes[i].h)
  prove every i in 0..boxes.size { order.has(i) }
  var places = copy boxes
  var x = 1, shelf = 1, height = 1
  for done, index in order {
    invariant places.size == boxes.size and x >= 1 and 1 <= shelf <= height

    // Each box so far is above this shelf, or else to the left of x.
    invariant every i in order[..done] {
      place = places[i]
      is_clear_of_edges(place, height) and (place.y + place.h < shelf or place.x + place.w < x)
    }

    invariant every i in order[..done] {
      every j in order[..done] { i == j or are_apart(places[i], places[j]) }
    }

    invariant if done == 0 {
      height == 1
    } else {
      any i in order[..done] { places[i].y + places[i].h + 1 == height }
    }

    box = boxes[index]
    if x + box.w >= page_width { (x, shelf) = (1, height) }
    places[index] = Rect { ..box, x, y: shelf }
    x += box.w + 1
    height = max(height, shelf + box.h + 1)
  }

  Layout { places, height }
}

// No box touches another or an edge, and the page ends one pixel below the lowest.
pub spec fn is_well_spaced(places: [Rect], height: Int) -> Bool {
  every place in places { is_clear_of_edges(place, height) }
    and every i, a in places {
      every j, b in places { i == j or are_apart(a, b) }
    }
    and (places.size == 0 or any place in places { place.y + place.h + 1 == height })
}

// The width is README.md's, so that this checks the code's.
spec fn is_clear_of_edges(place: Rect, height: Int) -> Bool {
  place.x >= 1 and place.y >= 1 and place.x + place.w < 1024 and place.y + place.h < height
}

// A whole column or line of pixels runs between them.
spec fn are_apart(a: Rect, b: Rect) -> Bool {
  a.x + a.w < b.x or b.x + b.w < a.x or a.y + a.h < b.y or b.y + b.h < a.y
}
