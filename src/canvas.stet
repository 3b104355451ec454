// One frame of a sprite, built out of balls. Each pixel keeps what's nearest to the viewer, and
// chalk.stet colours it in afterward.
import shading { Vec3, vec3 }
import ./space { Place, nearest_int }

pub const width = 128
pub const height = 104

// He stands on the top edge of this row, in the middle of the frame.
pub const ground = 98

pub type Ink =
  | hair
  | skin
  | nose
  | stubble
  | shirt
  | trousers
  | hat
  | leather
  | white
  | charcoal
  | red
  | yellow
  | water
  | steel
  | glass

// `light` goes from -1 in full shadow to 1, and `depth` grows toward the viewer.
pub data Dab { ink: Ink, depth: F32, light: F32 }

// `view` takes a point of the model to the screen, where x is to the right and y is up.
pub type Canvas { pub view: Place, dabs: List<Dab?> } where dabs.size == width * height

// The sun stays at the viewer's upper left, whichever way the model faces.
const sun = vec3(-0.48, 0.6, 0.64)

pub fn Canvas.new(facing_degrees: F32) -> Canvas {
  Canvas {
    view: Place { turn: space.yaw(facing_degrees), at: space.origin },
    dabs: List.filled(width * height, none),
  }
}

// The place whose points are the screen's, for what doesn't turn with the model.
pub fn Canvas.screen(self) -> Place { @view.inverse() }

// Columns and rows count from the top left. Beyond the frame there's nothing.
pub fn Canvas.at(self, column: Int, row: Int) -> Dab? {
  if 0 <= column < width and 0 <= row < height { @dabs[row * width + column] } else { none }
}

pub fn Canvas.put(edit self, column: Int, row: Int, dab: Dab) {
  require 0 <= column < width, 0 <= row < height  // A sprite is never quietly cropped.

  edit pixel = @dabs[row * width + column]
  if pixel is some(nearest) and nearest.depth > dab.depth { return }
  pixel = dab
}

// The middle of a pixel, on the screen.
pub fn point_of(column: Int, row: Int, depth: F32) -> Vec3 {
  vec3(F32(column - width / 2) + 0.5, F32(ground - row) - 0.5, depth)
}

pub fn pixel_of(point: Vec3) -> (Int, Int) {
  (width / 2 + nearest_int(point.x.floor()), ground - 1 - nearest_int(point.y.floor()))
}

// A ball covers at least one pixel. `sheen` is added to its light.
pub fn Canvas.ball(edit self, at: Vec3, radius: F32, ink: Ink, sheen: F32 = 0) {
  middle = @view.transform_point(at)
  (middle_column, middle_row) = pixel_of(middle)
  @put(middle_column, middle_row, Dab { ink, depth: middle.z + radius * 0.5, light: sun.z + sheen })
  reach = nearest_int(radius)
  for row in middle_row - reach..=middle_row + reach {
    for column in middle_column - reach..=middle_column + reach {
      offset = point_of(column, row, middle.z) - middle
      rise_squared = radius * radius - offset.length_squared()
      if rise_squared <= 0 { continue }
      rise = rise_squared.sqrt()
      light = vec3(offset.x, offset.y, rise).dot(sun) / radius + sheen
      @put(column, row, Dab { ink, depth: middle.z + rise, light })
    }
  }
}

// A run of balls whose radius goes from `first` to `last`.
pub fn Canvas.rod(edit self, from: Vec3, to: Vec3, first: F32, last: F32, ink: Ink) {
  steps = 1 + nearest_int((to - from).length() * 1.5)
  for step in 0..=steps {
    t = F32(step) / F32(steps)
    @ball(from.mix(to, t), shading.mix(first, last, t), ink)
  }
}

// A thin line through points that are given relative to `place`.
pub fn Canvas.line(edit self, place: Place, points: [Vec3], ink: Ink, radius: F32 = 0.4) {
  for i in 1..points.size {
    @rod(
      place.transform_point(points[i - 1]),
      place.transform_point(points[i]),
      radius,
      radius,
      ink,
    )
  }
}

// Changes one ink to another wherever `covers` says, which is given points relative to `place`.
pub fn Canvas.stain(edit self, place: Place, from: Ink, to: Ink, covers: fn(Vec3) -> Bool) {
  from_screen = @view.times(place).inverse()
  for index, edit pixel in @dabs {
    if edit pixel is some(dab) and dab.ink == from {
      point = point_of(index % width, index / width, dab.depth)
      if covers(from_screen.transform_point(point)) { dab.ink = to }
    }
  }
}
