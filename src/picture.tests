test "a PPM file is its header, and then its rows from the top" {
  var picture = Picture(2, 2, colour(0x010203))
  picture.put_shade(1, 0, colour(0xff8000))
  picture.rub(0, 1, colour(0x65666b), 0.5)
  expect picture.ppm() == concat(["P6\n2 2\n255\n", [1, 2, 3, 255, 128, 0, 51, 52, 55, 1, 2, 3]])
}
