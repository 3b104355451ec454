// Capitals and digits in a barber's hand.
import shading { Rgb, Vec2, vec2 }
import ./chalk
import ./picture { Picture }
import ./space { nearest_int }

// A letter is 6 units tall, and starts 6 after the one before. `at` is the top left of the first.
pub fn write(edit sheet: Picture, text: Str, at: Vec2, unit: F32, shade: Rgb) {
  for index, letter in text.bytes {
    corner = at
      + vec2(F32(index) * 6 * unit, (shading.random(index * 131 + Int(letter)) - 0.5) * unit * 0.7)
    for stroke in strokes(letter).split('|') {
      points = stroke.words().map(point => {
        (x, y) = (F32(point[0] - '0'), F32(point[1] - '0'))
        corner + vec2(x + (6 - y) * 0.12, y) * unit
      })

      for i in 1..points.size {
        line(edit sheet, points[i - 1], points[i], nearest_int(unit * 0.8), shade)
      }
    }
  }
}

pub fn line(edit sheet: Picture, from: Vec2, to: Vec2, thickness: Int, shade: Rgb) {
  steps = 1 + nearest_int((to - from).length())
  for step in 0..=steps {
    point = from.mix(to, F32(step) / F32(steps))
    (left, top) = (nearest_int(point.x), nearest_int(point.y))
    for y in top..top + thickness {
      for x in left..left + thickness {
        sheet.put_shade(x, y, chalk.slate.mix(shade, 1 - 0.9 * chalk.grain(x, y).powi(2)))
      }
    }
  }
}

// Each stroke is a run of points, and a point is a digit across and a digit down.
fn strokes(letter: u8) -> Str {
  match letter {
    ' ' => ""
    'A' => "06 20 46|14 34"
    'B' => "06 00 30 41 33 03|33 44 45 36 06"
    'C' => "41 30 10 02 04 16 36 45"
    'D' => "00 06 26 44 42 20 00"
    'E' => "40 00 06 46|03 33"
    'F' => "40 00 06|03 33"
    'G' => "41 30 10 02 04 16 36 45 43 23"
    'H' => "00 06|40 46|03 43"
    'I' => "10 30|20 26|16 36"
    'J' => "40 45 36 16 05"
    'K' => "00 06|40 03 46"
    'L' => "00 06 46"
    'M' => "06 00 23 40 46"
    'N' => "06 00 46 40"
    'O' | '0' => "10 30 42 44 36 16 04 02 10"
    'P' => "06 00 30 41 42 33 03"
    'Q' => "10 30 42 44 36 16 04 02 10|24 47"
    'R' => "06 00 30 41 42 33 03|23 46"
    'S' => "41 30 10 01 02 44 45 36 16 05"
    'T' => "00 40|20 26"
    'U' => "00 05 16 36 45 40"
    'V' => "00 26 40"
    'W' => "00 16 23 36 40"
    'X' => "00 46|40 06"
    'Y' => "00 23 40|23 26"
    'Z' => "00 40 06 46"
    '1' => "11 20 26|16 36"
    '2' => "01 10 30 41 42 06 46"
    '3' => "01 10 30 41 23 44 45 36 16 05"
    '4' => "36 30 04 44"
    '5' => "40 00 03 32 44 45 36 06"
    '6' => "30 10 02 05 16 36 45 44 33 03"
    '7' => "00 40 16"
    '8' => "10 30 41 42 04 05 16 36 45 44 02 01 10"
    '9' => "43 13 02 01 10 30 41 44 36 16"
    '.' => "16 16"
    ',' => "15 07"
    ':' => "22 22|25 25"
    '-' => "13 33"
    else => panic("the barber can't write that letter")
  }
}
