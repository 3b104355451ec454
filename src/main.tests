// These tests run the real main on a simulated machine.
import server/scenarios { CommandResult, read_file_bytes, run_command, start_command }

fn with_tool(scene: fn()) { scenarios.run(main, autostart: false, scene) }

test "saves the sheet for that seed and moment" with scenarios {
  with_tool(() => {
    expect run_command("-7 --cut 25 --bare -o a.ppm") == CommandResult {}
    expect read_file_bytes("a.ppm") == sheet.draw(customer.visit(-7, 25), :bare).ppm()
  })
}

test "with no options, it's a chalkboard and the power fails after 40 seconds" with scenarios {
  with_tool(() => {
    expect run_command("9 -o a.ppm") == CommandResult {}
    expect read_file_bytes("a.ppm") == sheet.draw(customer.visit(9, 40), :chalkboard).ppm()
  })
}

test "the sheet isn't printed to a terminal" with scenarios {
  with_tool(() => {
    tool = start_command("9", has_terminal: true)
    expect tool.wait_for_exit(1s) == 2
    expect not tool.terminal_output().contains("P6")
  })
}

test "a bad command line is refused, and saves nothing" with scenarios {
  with_tool(() => {
    for arguments in ["", "bob", "1 2", "1 --cut 61", "1 --cut -1", "1 --cut 2.5"] {
      result = run_command("{arguments} -o a.ppm")
      expect result.exit_code == 2 and result.stdout == "" and result.stderr != ""
      expect read_file_bytes("a.ppm") is none
    }
  })
}

test "a seed that's out of range is sent to --help, which gives the range" with scenarios {
  with_tool(() => {
    for seed in ["9223372036854775808", "-9223372036854775809"] {
      result = run_command("{seed} -o a.ppm")
      expect result.exit_code == 2 and result.stderr.contains("out of range (see --help)")
    }

    expect run_command("--help").stdout.contains("from -2^63 to 2^63 - 1")
  })
}
