// These tests run the real main on a simulated machine.
import server/scenarios { CommandResult, read_file_bytes, run_command }

fn with_tool(scene: fn()) { scenarios.run(main, autostart: false, scene) }

test "saves the sheet for that seed and moment" with scenarios {
  with_tool(() => {
    expect run_command("-7 --cut 25 --bare -o a.ppm") == CommandResult {}
    expect read_file_bytes("a.ppm") == sheet.draw(customer.visit(-7, 25), :bare).ppm()
  })
}

test "a bad command line is refused, and saves nothing" with scenarios {
  with_tool(() => {
    for arguments in ["", "bob", "1 2", "1 --cut 61", "1 --cut -1", "1 --cut 2.5"] {
      result = run_command("{arguments} -o a.ppm")
      expect result.exit_code == 2 and result.stdout == "" and result.stderr != ""
      expect read_file_bytes("a.ppm") is none
    }
  })
}
