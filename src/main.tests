// These tests run the real main on a simulated machine. They cover the sheet, the atlas, the
// background, the command line, and files that can't be saved, in that order.
import crc
import server/scenarios {
  CommandResult, read_file, read_file_bytes, run_command, start_command, write_file,
}
import ./disks { disk_contents, file_names }
import ./picture { Pixel }

fn with_tool(scene: fn()) { scenarios.run(main, autostart: false, scene) }

fn saved(name: Str) -> List<u8> { read_file_bytes(name) else panic("it wasn't saved") }

fn expect_picture(name: Str, size: Str, checksum: Int) {
  expect saved(name).starts_with("P6\n{size}\n255\n")
  expect Int(crc.crc32(0, saved(name))) == checksum
}

fn expect_atlas(name: Str, seed: Int, cut: Seconds, image: Str) {
  victim = customer.visit(seed, cut)
  packed = atlas.pack(sheet.draw(victim, :bare))
  expect read_file_bytes("{name}.ppm") == packed.picture.ppm()
  expect read_file("{name}.json") == aseprite.describe(packed, victim, image, background.default)
}

// What a paint program would make of a saved picture of that size, and how many pixels it'd fill.
fn recoloured(name: Str, size: Str, colour: Pixel) -> (List<u8>, Int) {
  var file = saved(name), filled = 0
  header = "P6\n{size}\n255\n"
  expect file.starts_with(header)
  for at in header.size..file.size by 3 {
    if file[at..at + 3] != [0x25, 0x2d, 0x33] { continue }
    for i, level in colour { file[at + i] = level }
    filled += 1
  }

  (file, filled)
}

// The run ends with that code and a message that has all those words. It prints nothing else, and
// no file or folder is made or changed.
fn expect_failure(arguments: Str, exit_code: Int, words: [Str]) {
  before = disk_contents()
  result = run_command(arguments)
  expect result.exit_code == exit_code and result.stdout == ""
  for word in words { expect result.stderr.contains(word) }
  expect disk_contents() == before
}

// A bad command line neither makes a file nor replaces one.
fn expect_refused(arguments: Str, words: [Str]) {
  with_tool(() => {
    expect_failure(arguments, 2, words)
    for file in ["a.ppm", "tower.json", "art/keep.txt"] { write_file(file, "old\n") }
    expect_failure(arguments, 2, words)
  })
}

// The sheet

test "saves the sheet for that seed and moment" with scenarios {
  with_tool(() => {
    expect run_command("-7 --cut 25 --bare -o a.ppm") == CommandResult {}
    expect read_file_bytes("a.ppm") == sheet.draw(customer.visit(-7, 25), :bare).ppm()
  })
}

test "with no options, it's a chalkboard and the power fails after 40 seconds" with scenarios {
  with_tool(() => {
    expect run_command("9 -o a.ppm") == CommandResult {}
    expect read_file_bytes("a.ppm") == sheet.draw(customer.visit(9, 40), :chalkboard).ppm()
  })
}

test "the sheet is a PPM whatever its file is called, and replaces that file" with scenarios {
  with_tool(() => {
    write_file("a.png", "old\n")
    expect run_command("9 -c 0 -o a.png") == CommandResult {}
    expect_picture("a.png", "1664 1768", 0x9d681721)
  })
}

test "the sheet isn't printed to a terminal" with scenarios {
  with_tool(() => {
    tool = start_command("9", has_terminal: true)
    expect tool.wait_for_exit(1s) == 2
    expect not tool.terminal_output().contains("P6")
  })
}

// Games keep these pictures, so none should change by accident. Each is here for a case that's
// drawn in a way of its own. Change a checksum only when he's meant to look different.
test "a sheet stays the same, byte for byte" with scenarios {
  (arguments, checksum) = each(
    ("9 --bare", 0x974c95c8),                       // pulled sideways
    ("103 --cut 40 --bare", 0xd73a694f),            // pulled forward
    ("85 --cut 51 --bare", 0xf06a1216),             // pulled backward, so he doesn't stoop to run
    ("145 --cut 59", 0x350a07da),                   // only just BACK ON HIS HEELS
    ("85 --cut 60", 0xcb7214b3),                    // bald, and STILL UPRIGHT
    ("11 --cut 0 --bare", 0x3c5202cf),              // uncut, so he preens and smiles
    ("11 --cut 1 --bare", 0x3c11c778),              // barely cut, and already in tears
    ("-9223372036854775808 --cut 59", 0xa4c759fe),  // the longest seed in a footer
    ("9 --bare --background 1a1e26", 0x9c9687a6),   // on the colour of his own eyes
  )

  with_tool(() => {
    expect run_command("{arguments} -o a.ppm") == CommandResult {}
    size = if arguments.contains("--bare") { "1536 1664" } else { "1664 1768" }
    expect_picture("a.ppm", size, checksum)
  })
}

// The atlas

test "--atlas replaces its two files, and prints nothing" with scenarios {
  with_tool(() => {
    for file in ["tower", "tower.ppm", "tower.json"] { write_file(file, "old") }
    expect run_command("9 --atlas tower") == CommandResult {}
    expect_atlas("tower", 9, 40, "tower.ppm")
    expect read_file("tower") == "old"
  })
}

test "--atlas follows --cut but not --bare, and the image's name has no folders" with scenarios {
  with_tool(() => {
    write_file("art/men/keep.txt", "keep\n")
    expect run_command("11 --cut 0 {each("--bare", "")} --atlas art/men/big.v2") == CommandResult {}
    expect_atlas("art/men/big.v2", 11, 0, "big.v2.ppm")
  })
}

test "--atlas works at a terminal" with scenarios {
  with_tool(() => {
    tool = start_command("9 --atlas tower", has_terminal: true)
    expect tool.wait_for_exit(1m) == 0
    expect tool.terminal_output().is_empty() and read_file("tower.json") is not none
  })
}

test "each atlas leaves just its two files, which agree" with scenarios {
  with_tool(() => {
    for file in ["a.ppm", "a.json"] { write_file(file, "old\n") }
    expect run_command("9 --atlas a") == CommandResult {}
    expect saved("a.ppm").starts_with("P6\n1024 681\n255\n")
    expect saved("a.json").contains(`"size":{"w":1024,"h":681}`)
    expect file_names() == ["a.json", "a.ppm"]

    expect run_command("11 --atlas a --background ff00ff") == CommandResult {}
    expect saved("a.ppm").starts_with(concat(["P6\n1024 688\n255\n", [255, 0, 255]]))
    expect saved("a.json").contains(`"size":{"w":1024,"h":688},"background":"#ff00ff"`)
    expect saved("a.json").contains(`"seed":"11"`)
    expect file_names() == ["a.json", "a.ppm"]
  })
}

test "an atlas stays the same, byte for byte" with scenarios {
  with_tool(() => {
    write_file("art/keep.txt", "keep\n")
    expect run_command("23 --cut 50 --atlas art/tuft") == CommandResult {}
    expect_picture("art/tuft.ppm", "1024 610", 0x358da998)
    expect crc.crc32(0, saved("art/tuft.json")) == 0x4f9e5580
    expect saved("art/tuft.json").contains(`"image":"tuft.ppm"`)
    expect read_file("art/keep.txt") == "keep\n"
  })
}

// The background

test "--background fills a bare sheet's empty space, and nothing else" with scenarios {
  with_tool(() => {
    expect run_command("9 --bare -o slate.ppm") == CommandResult {}
    expect run_command("9 --bare --background ff00ff -o pink.ppm") == CommandResult {}
    expect recoloured("slate.ppm", "1536 1664", [255, 0, 255]) == (saved("pink.ppm"), 2_318_813)
  })
}

test "--background fills an atlas's, and changes just meta.background" with scenarios {
  (victim, options, size, colour, written): (Str, Str, Str, Pixel, Str) = each(
    ("9", "--background #0080FF", "1024 681", [0, 128, 255], "#0080ff"),
    ("11 --cut 0", "--bare --background 000000", "1024 821", [0, 0, 0], "#000000"),
    ("9", "--background 252d33", "1024 681", [0x25, 0x2d, 0x33], "#252d33"),
  )

  with_tool(() => {
    expect run_command("{victim} --atlas a") == CommandResult {}
    (page, _) = recoloured("a.ppm", size, colour)
    description = saved("a.json").replace(`"background":"#252d33"`, "\"background\":\"{written}\"")
    expect run_command("{victim} {options} --atlas a") == CommandResult {}
    expect saved("a.ppm") == page and saved("a.json") == description
    expect description.contains(written)
  })
}

test "giving the default background changes nothing" with scenarios {
  with_tool(() => {
    expect run_command("23 --cut 50 --bare -o slate.ppm") == CommandResult {}
    expect run_command("23 --cut 50 --bare --background 252D33 -o same.ppm") == CommandResult {}
    expect saved("same.ppm") == saved("slate.ppm")
  })
}

// The command line

const help = """
  usage: half-a-haircut [options] SEED
  Draws a PPM sprite sheet of a barber's customer, with the hair that he had left when the power
  went out. Its 16 rows show the mirror, his walks and runs, the comb-over, the hat, the barber,
  and how he stands.
    SEED                 a whole number from -2^63 to 2^63 - 1, which picks the customer
    -c, --cut SECONDS    when the power fails, from 0 to 60 seconds into the haircut (40 by default)
    --bare               draw only the sprites, on one flat colour, for a game
    -o, --out FILE       where to save the sheet, in place of standard output
    --atlas NAME         for a game engine, in place of the sheet: save the frames, trimmed and packed,
                         in NAME.ppm, and their places, rates and speeds in NAME.json, as Aseprite does
                         (not with -o, and --bare changes nothing)
    --background COLOUR  the colour behind the sprites, with --bare or --atlas: six hexadecimal digits
                         for red, green and blue, such as ff00ff or '#FF00FF' (252d33 by default)
    -h, --help
  """

test "--help covers the rows and every option, and saves nothing" with scenarios {
  with_tool(() => {
    expect run_command("--help") == CommandResult { stdout: "{help}\n" }
    expect file_names().is_empty()
  })
}

test "a bad command line is refused, and the message says what's at fault" with scenarios {
  (arguments, words) = each(
    ("-o a.ppm", "SEED"),
    ("bob -o a.ppm", "SEED"),
    ("1 2 -o a.ppm", "SEED"),
    ("9 --cut 61 -o a.ppm", "--cut"),
    ("9 --cut -1 -o a.ppm", "--cut"),
    ("9 --cut 2.5 -o a.ppm", "--cut"),
    ("9 --atlas tower -o other.ppm", "--atlas"),
    ("9 --atlas art/", "--atlas"),
    ("9 --atlas /", "--atlas"),
    ("9 --atlas=", "--atlas"),
    ("9 --background ff00ff -o a.ppm", "--background"),
    ("9 --background 252d33 -o a.ppm", "--background"),
    ("9 --background ff00ff", "--background"),
    ("9 --bare --background f0f -o a.ppm", "--background"),
    ("9 --bare --background magenta", "--background"),
    ("9 --bare --background 0xff00ff -o a.ppm", "--background"),
    ("9 --bare --background ff00ff00 -o a.ppm", "--background"),
    ("9 --bare --background= -o a.ppm", "--background"),
    ("9 --bare --background -o a.ppm", "--background"),
    ("9 --bare -o a.ppm --background", "--background"),
    ("9 --atlas tower --background ff00fg", "--background"),
  )

  expect_refused(arguments, [words])
}

test "a seed that's out of range is refused, and sent to --help" with scenarios {
  seed = each("9223372036854775808", "-9223372036854775809")
  expect_refused("{seed} -o a.ppm", ["SEED", "out of range (see --help)"])
}

test "an option that's given twice is refused by name" with scenarios {
  (arguments, option) = each(
    ("--bare --background bad --background ff00ff -o a.ppm", "--background"),
    ("--atlas a --background=ff00ff --background=ff00ff", "--background"),
    ("--cut 99 --cut 3 -o a.ppm", "--cut"),
    ("-c 3 --cut 3 -o a.ppm", "--cut"),
    ("--cut=3 -o a.ppm -c3", "--cut"),
    ("-c 3 -c 4", "--cut"),
    ("--atlas p --atlas q", "--atlas"),
    ("--atlas p --atlas p", "--atlas"),
    ("-o a.ppm -o b.ppm", "--out"),
    ("--out a.ppm -oa.ppm", "--out"),
  )

  expect_refused("9 {arguments}", [option, "twice"])
}

test "--bare may be repeated" with scenarios {
  with_tool(() => {
    expect run_command("9 --bare --bare -o a.ppm") == CommandResult {}
    expect saved("a.ppm") == sheet.draw(customer.visit(9, 40), :bare).ppm()
  })
}

// Files that can't be saved. atlas_files.tests tries many more obstacles, on smaller files.

test "a missing folder isn't made, and the picture is named" with scenarios {
  with_tool(() => {
    expect_failure("9 -o nowhere/a.ppm", 1, ["nowhere/a.ppm"])
    expect_failure("9 --atlas nowhere/tower", 1, ["nowhere/tower.ppm"])
  })
}

test "if one of the atlas's files is a folder, the other isn't made or changed" with scenarios {
  (folder, other) = each(("taken.json", "taken.ppm"), ("taken.ppm", "taken.json"))
  with_tool(() => {
    write_file("{folder}/keep.txt", "keep\n")
    expect_failure("9 --atlas taken", 1, [folder])
    write_file(other, "old\n")
    expect_failure("11 --atlas taken", 1, [folder])
  })
}
