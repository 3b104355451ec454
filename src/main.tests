// These tests run the real main on a simulated machine.
import crc
import server/scenarios {
  CommandResult, main_host, read_file, read_file_bytes, run_command, start_command, write_file,
}
import ./picture { Pixel }

fn with_tool(scene: fn()) { scenarios.run(main, autostart: false, scene) }

test "saves the sheet for that seed and moment" with scenarios {
  with_tool(() => {
    expect run_command("-7 --cut 25 --bare -o a.ppm") == CommandResult {}
    expect read_file_bytes("a.ppm") == sheet.draw(customer.visit(-7, 25), :bare).ppm()
  })
}

test "with no options, it's a chalkboard and the power fails after 40 seconds" with scenarios {
  with_tool(() => {
    expect run_command("9 -o a.ppm") == CommandResult {}
    expect read_file_bytes("a.ppm") == sheet.draw(customer.visit(9, 40), :chalkboard).ppm()
  })
}

test "the sheet isn't printed to a terminal" with scenarios {
  with_tool(() => {
    tool = start_command("9", has_terminal: true)
    expect tool.wait_for_exit(1s) == 2
    expect not tool.terminal_output().contains("P6")
  })
}

test "a bad command line is refused, and saves nothing" with scenarios {
  with_tool(() => {
    for arguments in ["", "bob", "1 2", "1 --cut 61", "1 --cut -1", "1 --cut 2.5"] {
      result = run_command("{arguments} -o a.ppm")
      expect result.exit_code == 2 and result.stdout == "" and result.stderr != ""
      expect read_file_bytes("a.ppm") is none
    }
  })
}

test "a seed that's out of range is sent to --help, which gives the range" with scenarios {
  with_tool(() => {
    for seed in ["9223372036854775808", "-9223372036854775809"] {
      result = run_command("{seed} -o a.ppm")
      expect result.exit_code == 2 and result.stderr.contains("out of range (see --help)")
    }

    expect run_command("--help").stdout.contains("from -2^63 to 2^63 - 1")
  })
}

fn expect_picture(name: Str, size: Str, checksum: Int) {
  expect saved(name).starts_with("P6\n{size}\n255\n")
  expect Int(crc.crc32(0, saved(name))) == checksum
}

// Games keep these pictures, so none should change by accident. Each is here for a case that's
// drawn in a way of its own. Change a checksum only when he's meant to look different.
test "a sheet stays the same, byte for byte" with scenarios {
  (arguments, checksum) = each(
    ("9 --bare", 0x974c95c8),                       // pulled sideways
    ("103 --cut 40 --bare", 0xd73a694f),            // pulled forward
    ("85 --cut 51 --bare", 0xf06a1216),             // pulled backward, so he doesn't stoop to run
    ("145 --cut 59", 0x350a07da),                   // only just BACK ON HIS HEELS
    ("85 --cut 60", 0xcb7214b3),                    // bald, and STILL UPRIGHT
    ("11 --cut 0 --bare", 0x3c5202cf),              // uncut, so he preens and smiles
    ("11 --cut 1 --bare", 0x3c11c778),              // barely cut, and already in tears
    ("-9223372036854775808 --cut 59", 0xa4c759fe),  // the longest seed in a footer
    ("9 --bare --background 1a1e26", 0x9c9687a6),   // on the colour of his own eyes
  )

  with_tool(() => {
    expect run_command("{arguments} -o a.ppm") == CommandResult {}
    size = if arguments.contains("--bare") { "1536 1664" } else { "1664 1768" }
    expect_picture("a.ppm", size, checksum)
  })
}

test "an atlas stays the same, byte for byte" with scenarios {
  with_tool(() => {
    write_file("art/keep.txt", "keep\n")
    expect run_command("23 --cut 50 --atlas art/tuft") == CommandResult {}
    expect_picture("art/tuft.ppm", "1024 610", 0x358da998)
    expect crc.crc32(0, saved("art/tuft.json")) == 0x4f9e5580
    expect saved("art/tuft.json").contains(`"image":"tuft.ppm"`)
    expect read_file("art/keep.txt") == "keep\n"
  })
}

test "the sheet is a PPM whatever its file is called, and replaces that file" with scenarios {
  with_tool(() => {
    write_file("a.png", "old\n")
    expect run_command("9 -c 0 -o a.png") == CommandResult {}
    expect_picture("a.png", "1664 1768", 0x9d681721)
  })
}

fn expect_atlas(name: Str, seed: Int, cut: Seconds, image: Str) {
  victim = customer.visit(seed, cut)
  packed = atlas.pack(sheet.draw(victim, :bare))
  expect read_file_bytes("{name}.ppm") == packed.picture.ppm()
  expect read_file("{name}.json") == aseprite.describe(packed, victim, image, background.slate)
}

test "--atlas replaces its two files, and prints nothing" with scenarios {
  with_tool(() => {
    for file in ["tower", "tower.ppm", "tower.json"] { write_file(file, "old") }
    expect run_command("9 --atlas tower") == CommandResult {}
    expect_atlas("tower", 9, 40, "tower.ppm")
    expect read_file("tower") == "old"
  })
}

test "--atlas follows --cut but not --bare, and the image's name has no folders" with scenarios {
  with_tool(() => {
    write_file("art/men/keep.txt", "keep\n")
    expect run_command("11 --cut 0 {each("--bare", "")} --atlas art/men/big.v2") == CommandResult {}
    expect_atlas("art/men/big.v2", 11, 0, "big.v2.ppm")
  })
}

test "--help covers standing and the atlas" with scenarios {
  with_tool(() => {
    help = run_command("--help").stdout
    for words in ["stands", "--atlas NAME", "NAME.ppm", "NAME.json"] { expect help.contains(words) }
  })
}

test "--atlas works at a terminal" with scenarios {
  with_tool(() => {
    tool = start_command("9 --atlas tower", has_terminal: true)
    expect tool.wait_for_exit(1m) == 0
    expect tool.terminal_output().is_empty() and read_file("tower.json") is not none
  })
}

test "--atlas is refused with -o, or with no name for its files, and saves nothing" with scenarios {
  with_tool(() => {
    write_file("art/keep.txt", "keep\n")
    for arguments in ["--atlas tower -o other.ppm", "--atlas art/", "--atlas /", "--atlas="] {
      result = run_command("9 {arguments}")
      expect result.exit_code == 2 and result.stdout == "" and result.stderr.contains("--atlas")
    }

    for name in ["tower", "other", "art", "art/", ""] {
      expect read_file_bytes("{name}.ppm") is none and read_file_bytes("{name}.json") is none
    }
  })
}

test "if the atlas's picture can't be saved, its JSON isn't either" with scenarios {
  with_tool(() => {
    write_file("taken.ppm/keep.txt", "keep\n")
    for name in ["nowhere/tower", "taken"] {
      result = run_command("9 --atlas {name}")
      expect result.exit_code == 1 and result.stdout == "" and result.stderr.contains("{name}.ppm")
      expect read_file_bytes("{name}.ppm") is none and read_file_bytes("{name}.json") is none
    }
  })
}

test "if the atlas's JSON can't be saved, no picture is made" with scenarios {
  with_tool(() => {
    write_file("taken.json/keep.txt", "keep\n")
    result = run_command("9 --atlas taken")
    expect result.exit_code == 1 and result.stdout == "" and result.stderr.contains("taken.json")
    expect file_names() == ["taken.json/keep.txt"]
    expect read_file("taken.json/keep.txt") == "keep\n"
  })
}

test "if one of the atlas's files is a folder, the other stays as it was" with scenarios {
  (name, folder, other) =
    each(("taken", "taken.json", "taken.ppm"), ("held", "held.ppm", "held.json"))

  with_tool(() => {
    write_file("{folder}/keep.txt", "keep\n")
    write_file(other, "old\n")
    before = file_names()
    result = run_command("11 --atlas {name}")
    expect result.exit_code == 1 and result.stdout == "" and result.stderr.contains(folder)
    expect read_file_bytes(other) == "old\n".bytes and read_file("{folder}/keep.txt") == "keep\n"
    expect file_names() == before
  })
}

test "each atlas leaves just its two files, which agree" with scenarios {
  with_tool(() => {
    for file in ["a.ppm", "a.json"] { write_file(file, "old\n") }
    expect run_command("9 --atlas a") == CommandResult {}
    expect saved("a.ppm").starts_with("P6\n1024 681\n255\n")
    expect saved("a.json").contains(`"size":{"w":1024,"h":681}`)
    expect file_names() == ["a.json", "a.ppm"]

    expect run_command("11 --atlas a --background ff00ff") == CommandResult {}
    expect saved("a.ppm").starts_with(concat(["P6\n1024 688\n255\n", [255, 0, 255]]))
    expect saved("a.json").contains(`"size":{"w":1024,"h":688},"background":"#ff00ff"`)
    expect saved("a.json").contains(`"seed":"11"`)
    expect file_names() == ["a.json", "a.ppm"]
  })
}

fn file_names() -> List<Text> { main_host().edit_disk(disk => disk.files.keys().sorted()) }

fn saved(name: Str) -> List<u8> { read_file_bytes(name) else panic("it wasn't saved") }

// What a paint program would make of a saved picture of that size, and how many pixels it'd fill.
fn recoloured(name: Str, size: Str, colour: Pixel) -> (List<u8>, Int) {
  var file = saved(name), filled = 0
  header = "P6\n{size}\n255\n"
  expect file.starts_with(header)
  for at in header.size..file.size by 3 {
    if file[at..at + 3] != [0x25, 0x2d, 0x33] { continue }
    for i, level in colour { file[at + i] = level }
    filled += 1
  }

  (file, filled)
}

test "--background fills a bare sheet's empty space, and nothing else" with scenarios {
  with_tool(() => {
    expect run_command("9 --bare -o slate.ppm") == CommandResult {}
    expect run_command("9 --bare --background ff00ff -o pink.ppm") == CommandResult {}
    expect recoloured("slate.ppm", "1536 1664", [255, 0, 255]) == (saved("pink.ppm"), 2_318_813)
  })
}

test "--background fills an atlas's, and changes just meta.background" with scenarios {
  (victim, options, size, colour, written): (Str, Str, Str, Pixel, Str) = each(
    ("9", "--background #0080FF", "1024 681", [0, 128, 255], "#0080ff"),
    ("11 --cut 0", "--bare --background 000000", "1024 821", [0, 0, 0], "#000000"),
    ("9", "--background 252d33", "1024 681", [0x25, 0x2d, 0x33], "#252d33"),
  )

  with_tool(() => {
    expect run_command("{victim} --atlas a") == CommandResult {}
    (page, _) = recoloured("a.ppm", size, colour)
    description = saved("a.json").replace(`"background":"#252d33"`, "\"background\":\"{written}\"")
    expect run_command("{victim} {options} --atlas a") == CommandResult {}
    expect saved("a.ppm") == page and saved("a.json") == description
    expect description.contains(written)
  })
}

test "giving the default background changes nothing" with scenarios {
  with_tool(() => {
    expect run_command("23 --cut 50 --bare -o slate.ppm") == CommandResult {}
    expect run_command("23 --cut 50 --bare --background 252D33 -o same.ppm") == CommandResult {}
    expect saved("same.ppm") == saved("slate.ppm")
  })
}

test "--background is refused for a chalkboard or a bad colour, and saves nothing" with scenarios {
  arguments = each(
    "--background ff00ff -o a.ppm",
    "--background 252d33 -o a.ppm",
    "--background ff00ff",
    "--bare --background f0f -o a.ppm",
    "--bare --background magenta",
    "--bare --background 0xff00ff -o a.ppm",
    "--bare --background ff00ff00 -o a.ppm",
    "--bare --background= -o a.ppm",
    "--bare --background -o a.ppm",
    "--bare -o a.ppm --background",
    "--atlas tower --background ff00fg",
  )

  with_tool(() => {
    write_file("tower.json", "old\n")
    result = run_command("9 {arguments}")
    expect result.exit_code == 2 and result.stdout == "" and result.stderr.contains("--background")
    expect read_file_bytes("a.ppm") is none and read_file_bytes("tower.ppm") is none
    expect read_file("tower.json") == "old\n"
  })
}

test "--help covers the background" with scenarios {
  with_tool(() => {
    help = run_command("--help").stdout
    for words in ["--background COLOUR", "hexadecimal", "252d33"] { expect help.contains(words) }
  })
}

test "an option that's given twice is refused by name, and nothing is written" with scenarios {
  (arguments, option) = each(
    ("--bare --background bad --background ff00ff -o a.ppm", "--background"),
    ("--atlas a --background=ff00ff --background=ff00ff", "--background"),
    ("--cut 99 --cut 3 -o a.ppm", "--cut"),
    ("-c 3 --cut 3 -o a.ppm", "--cut"),
    ("--cut=3 -o a.ppm -c3", "--cut"),
    ("-c 3 -c 4", "--cut"),
    ("--atlas p --atlas q", "--atlas"),
    ("--atlas p --atlas p", "--atlas"),
    ("-o a.ppm -o b.ppm", "--out"),
    ("--out a.ppm -oa.ppm", "--out"),
  )

  with_tool(() => {
    result = run_command("9 {arguments}")
    expect result.exit_code == 2 and result.stdout == "" and file_names().is_empty()
    expect result.stderr.contains(option) and result.stderr.contains("twice")
  })
}

test "--bare may be repeated" with scenarios {
  with_tool(() => {
    expect run_command("9 --bare --bare -o a.ppm") == CommandResult {}
    expect saved("a.ppm") == sheet.draw(customer.visit(9, 40), :bare).ppm()
  })
}
