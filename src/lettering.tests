test "every letter leaves a different mark, within its own space" {
  letters = "ABCDEFGHIJKLMNOPQRSTUVWXYZ123456789.,:- "
  var marks = Set<List<u8>>()
  for index in 0..letters.size {
    var sheet = Picture(13, 19, chalk.slate)  // Writing outside this would panic.
    write(edit sheet, letters[index..index + 1], vec2(0, 2), 2, chalk.white)
    marks.add(sheet.ppm())
  }

  expect marks.size == letters.size
}
