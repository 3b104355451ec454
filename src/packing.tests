fn sized(w: Int, h: Int) -> Rect { Rect { x: 0, y: 0, w, h } }

test "the tallest box goes first, and each place is listed where its box was" {
  expect pack([sized(10, 5), sized(20, 9), sized(30, 5)]) == Layout {
    places: [
      Rect { x: 22, y: 1, w: 10, h: 5 },
      Rect { x: 1, y: 1, w: 20, h: 9 },
      Rect { x: 33, y: 1, w: 30, h: 5 },
    ],
    height: 11,
  }
}

test "a shelf is filled up to its last pixel but one" {
  expect pack([sized(1000, 9), sized(21, 5)]).places[1] == Rect { x: 1002, y: 1, w: 21, h: 5 }
  expect pack([sized(1000, 9), sized(22, 5)]).places[1] == Rect { x: 1, y: 11, w: 22, h: 5 }
}

type Width = Int where 1 <= it <= 1022
type Height = Int where 1 <= it <= 104

test "no box touches another or an edge, and the page ends a pixel below the lowest" (
  sizes: List<(Width, Height)>,
) {
  Layout { places, height } = pack(sizes.map(((w, h)) => sized(w, h)))
  expect places.size == sizes.size
  expect height == (places.map(place => place.y + place.h).max() else 0) + 1
  for i, a in places {
    expect a.w == sizes[i].0 and a.h == sizes[i].1
    expect a.x >= 1 and a.y >= 1 and a.x + a.w <= 1023
    for b in places[..i] {
      across = max(a.x, b.x) - min(a.x + a.w, b.x + b.w)
      down = max(a.y, b.y) - min(a.y + a.h, b.y + b.h)
      expect max(across, down) >= 1
    }
  }
}
