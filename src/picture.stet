// A rectangle of pixels, and its PPM file.
import shading { Rgb, rgb }

pub type Length = Int where 1 <= it <= 65_535
pub type Pixel = [u8; 3]

pub type Picture { pub readonly width: Length, pub readonly height: Length, pixels: List<Pixel> }
  where pixels.size == width * height

// Colours are mixed just as they're written in the file, with no gamma.
pub fn colour(hex: u32) -> Rgb {
  rgb(F32(hex >> 16), F32((hex >> 8) & 255), F32(hex & 255)) / 255
}

pub fn to_pixel(shade: Rgb) -> Pixel { [to_byte(shade.r), to_byte(shade.g), to_byte(shade.b)] }

fn to_byte(level: F32) -> u8 { u8((level * 255 + 0.5).to_int_clamped(0, 255)) }

pub fn Picture.new(width: Length, height: Length, background: Rgb) -> Picture {
  Picture { width, height, pixels: List.filled(width * height, to_pixel(background)) }
}

pub fn Picture.at(self, x: Int, y: Int) -> Pixel {
  require 0 <= x < @width, 0 <= y < @height

  @pixels[y * @width + x]
}

// Stores exactly these three bytes.
pub fn Picture.put_pixel(edit self, x: Int, y: Int, pixel: Pixel) {
  require 0 <= x < @width, 0 <= y < @height

  claim @width == old @width and @height == old @height
  claim every row in 0..@height {
    every column in 0..@width {
      @at(column, row) == if column == x and row == y { pixel } else { (old self).at(column, row) }
    }
  }

  @pixels[y * @width + x] = pixel
}

// Stores the pixel that's nearest to a colour that has been mixed.
pub fn Picture.put_shade(edit self, x: Int, y: Int, shade: Rgb) {
  @put_pixel(x, y, to_pixel(shade))
}

// Rubs some colour into a pixel, from none at a `strength` of 0 to all of it at 1.
pub fn Picture.rub(edit self, x: Int, y: Int, shade: Rgb, strength: F32) {
  [r, g, b] = @at(x, y)
  @put_shade(x, y, (rgb(F32(r), F32(g), F32(b)) / 255).mix(shade, strength))
}

pub fn Picture.ppm(self) -> List<u8> {
  var file = "P6\n{@width} {@height}\n255\n".into_bytes()
  for pixel in @pixels { file.extend(pixel) }
  file
}
