// Ways to measure a frame, for the other tests.
import ./canvas { Canvas, Ink }

pub data Dot { column: Int, row: Int, ink: Ink, depth: F32 }

pub fn dots(frame: Canvas) -> List<Dot> {
  var found = List<Dot>()
  for row in 0..canvas.height {
    for column in 0..canvas.width {
      if frame.at(column, row) is some(dab) {
        found.push(Dot { column, row, ink: dab.ink, depth: dab.depth })
      }
    }
  }

  found
}

pub fn dots_of(frame: Canvas, ink: Ink) -> List<Dot> { dots(frame).filter(dot => dot.ink == ink) }

// How deep the mirror stands. He's in front of it, and his reflection is behind it. This is written
// out again, so that it checks mirror.stet's.
pub const mirror_depth: F32 = -50

pub fn in_person(dots: [Dot]) -> List<Dot> { dots.filter(dot => dot.depth > mirror_depth) }

pub fn in_mirror(dots: [Dot]) -> List<Dot> { dots.filter(dot => dot.depth < mirror_depth) }

pub fn mean_column(dots: [Dot]) -> F64 { F64(dots.sum(dot => dot.column)) / F64(dots.size) }

pub fn mean_row(dots: [Dot]) -> F64 { F64(dots.sum(dot => dot.row)) / F64(dots.size) }

pub fn mean_depth(dots: [Dot]) -> F64 { dots.sum(dot => F64(dot.depth)) / F64(dots.size) }

// How many pixels have different inks.
pub fn difference(a: Canvas, b: Canvas, flip_b: Bool = false) -> Int {
  var count = 0
  for row in 0..canvas.height {
    for column in 0..canvas.width {
      other = if flip_b { canvas.width - 1 - column } else { column }
      if a.at(column, row)?.ink != b.at(other, row)?.ink { count += 1 }
    }
  }

  count
}

// The hair that isn't joined to his shirt by any chain of touching pixels.
pub fn loose_hair(frame: Canvas) -> List<Dot> {
  var is_joined = List.filled(canvas.width * canvas.height, false)
  var pending = dots_of(frame, :shirt).map(dot => (dot.column, dot.row))
  while pending.pop() is some((column, row)) {
    if frame.at(column, row) is none or is_joined[row * canvas.width + column] { continue }
    is_joined[row * canvas.width + column] = true
    for down in -1..=1 {
      for across in -1..=1 { pending.push((column + across, row + down)) }
    }
  }

  dots_of(frame, :hair).filter(dot => not is_joined[dot.row * canvas.width + dot.column])
}
