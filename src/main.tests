// These tests run the real main on a simulated machine.
import crc
import server/scenarios {
  CommandResult, read_file, read_file_bytes, run_command, start_command, write_file,
}

fn with_tool(scene: fn()) { scenarios.run(main, autostart: false, scene) }

test "saves the sheet for that seed and moment" with scenarios {
  with_tool(() => {
    expect run_command("-7 --cut 25 --bare -o a.ppm") == CommandResult {}
    expect read_file_bytes("a.ppm") == sheet.draw(customer.visit(-7, 25), :bare).ppm()
  })
}

test "with no options, it's a chalkboard and the power fails after 40 seconds" with scenarios {
  with_tool(() => {
    expect run_command("9 -o a.ppm") == CommandResult {}
    expect read_file_bytes("a.ppm") == sheet.draw(customer.visit(9, 40), :chalkboard).ppm()
  })
}

test "the sheet isn't printed to a terminal" with scenarios {
  with_tool(() => {
    tool = start_command("9", has_terminal: true)
    expect tool.wait_for_exit(1s) == 2
    expect not tool.terminal_output().contains("P6")
  })
}

test "a bad command line is refused, and saves nothing" with scenarios {
  with_tool(() => {
    for arguments in ["", "bob", "1 2", "1 --cut 61", "1 --cut -1", "1 --cut 2.5"] {
      result = run_command("{arguments} -o a.ppm")
      expect result.exit_code == 2 and result.stdout == "" and result.stderr != ""
      expect read_file_bytes("a.ppm") is none
    }
  })
}

test "a seed that's out of range is sent to --help, which gives the range" with scenarios {
  with_tool(() => {
    for seed in ["9223372036854775808", "-9223372036854775809"] {
      result = run_command("{seed} -o a.ppm")
      expect result.exit_code == 2 and result.stderr.contains("out of range (see --help)")
    }

    expect run_command("--help").stdout.contains("from -2^63 to 2^63 - 1")
  })
}

// The CRC-32 of the pixels in some rows of the sheet that's saved. A chalkboard's footer is row 16.
fn checksum_of_rows(arguments: Str, first: Int, last: Int) -> u32 {
  expect run_command("{arguments} -o a.ppm") == CommandResult {}
  file = read_file_bytes("a.ppm") else panic("the sheet wasn't saved")
  (cells, rows) = if arguments.contains("--bare") { (12, 16) } else { (13, 17) }
  pixels = file.strip_prefix("P6\n{cells * 128} {rows * 104}\n255\n") else panic("wrong header")
  row_bytes = cells * 128 * 104 * 3
  crc.crc32(0, pixels[first * row_bytes..(last + 1) * row_bytes])
}

// Change a checksum only when those rows are meant to look different.
test "these rows stay the same, byte for byte" with scenarios {
  (arguments, first, last, checksum) = each(
    ("85 --cut 51 --bare", 0, 4, 0x81670ce3),    // pulled backward, above his runs
    ("85 --cut 51 --bare", 9, 11, 0xcd433b90),   // and below them
    ("145 --cut 59", 16, 16, 0x32368913),        // only just BACK ON HIS HEELS
    ("103 --cut 40 --bare", 0, 11, 0x059ad086),  // pulled forward
    ("85 --cut 60", 0, 11, 0xeb347ccf),          // bald
    ("85 --cut 60", 16, 16, 0x14942241),         // and his footer
    ("9 --bare", 0, 11, 0xa066bfaa),             // pulled sideways
    ("11 --cut 0 --bare", 1, 4, 0xc066091f),     // uncut, walking
    ("11 --cut 0 --bare", 9, 11, 0xeb296e0b),    // and with the comb and the hat
    ("11 --cut 1 --bare", 0, 0, 0xb38be6e6),     // barely cut, and in tears
  )

  with_tool(() => {
    expect Int(checksum_of_rows(arguments, first, last)) == checksum
  })
}

fn expect_atlas(name: Str, seed: Int, cut: Seconds, image: Str) {
  victim = customer.visit(seed, cut)
  packed = atlas.pack(sheet.draw(victim, :bare))
  expect read_file_bytes("{name}.ppm") == packed.picture.ppm()
  expect read_file("{name}.json") == aseprite.describe(packed, victim, image)
}

test "--atlas replaces its two files, and prints nothing" with scenarios {
  with_tool(() => {
    for file in ["tower", "tower.ppm", "tower.json"] { write_file(file, "old") }
    expect run_command("9 --atlas tower") == CommandResult {}
    expect_atlas("tower", 9, 40, "tower.ppm")
    expect read_file("tower") == "old"
  })
}

test "--atlas follows --cut but not --bare, and the image's name has no folders" with scenarios {
  with_tool(() => {
    write_file("art/men/keep.txt", "keep\n")
    expect run_command("11 --cut 0 {each("--bare", "")} --atlas art/men/big.v2") == CommandResult {}
    expect_atlas("art/men/big.v2", 11, 0, "big.v2.ppm")
  })
}

test "--help covers standing and the atlas" with scenarios {
  with_tool(() => {
    help = run_command("--help").stdout
    for words in ["stands", "--atlas NAME", "NAME.ppm", "NAME.json"] { expect help.contains(words) }
  })
}

test "--atlas works at a terminal" with scenarios {
  with_tool(() => {
    tool = start_command("9 --atlas tower", has_terminal: true)
    expect tool.wait_for_exit(1m) == 0
    expect tool.terminal_output().is_empty() and read_file("tower.json") is not none
  })
}

test "--atlas is refused with -o, or with no name for its files, and saves nothing" with scenarios {
  with_tool(() => {
    write_file("art/keep.txt", "keep\n")
    for arguments in ["--atlas tower -o other.ppm", "--atlas art/", "--atlas /", "--atlas="] {
      result = run_command("9 {arguments}")
      expect result.exit_code == 2 and result.stdout == "" and result.stderr.contains("--atlas")
    }

    for name in ["tower", "other", "art", "art/", ""] {
      expect read_file_bytes("{name}.ppm") is none and read_file_bytes("{name}.json") is none
    }
  })
}

test "if the atlas's picture can't be saved, its JSON isn't either" with scenarios {
  with_tool(() => {
    write_file("taken.ppm/keep.txt", "keep\n")
    for name in ["nowhere/tower", "taken"] {
      result = run_command("9 --atlas {name}")
      expect result.exit_code == 1 and result.stdout == "" and result.stderr.contains("{name}.ppm")
      expect read_file_bytes("{name}.ppm") is none and read_file_bytes("{name}.json") is none
    }
  })
}

test "if the atlas's JSON can't be saved, its picture still is" with scenarios {
  with_tool(() => {
    write_file("taken.json/keep.txt", "keep\n")
    result = run_command("9 --atlas taken")
    expect result.exit_code == 1 and result.stdout == "" and result.stderr.contains("taken.json")
    expect read_file_bytes("taken.ppm")
      == atlas.pack(sheet.draw(customer.visit(9, 40), :bare)).picture.ppm()
    expect read_file("taken.json/keep.txt") == "keep\n"
  })
}
