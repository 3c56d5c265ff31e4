// These tests run the real main on a simulated machine.
import server/scenarios { CommandResult, run_command }

fn with_tool(scene: fn()) { scenarios.run(main, autostart: false, scene) }

test "list prints each placement's mask and cells" with scenarios {
  with_tool(() => {
    expect run_command("list xx --board 2x2") == CommandResult {
      stdout: """
        The 2x2 board has 4 winning placements. The cell x,y is bit 2y + x.
        0x3  0,0 1,0
        0x5  0,0 0,1
        0xa  1,0 1,1
        0xc  0,1 1,1

        """,
    }

    expect run_command("list xxx --patch 2x1 --turns fixed") == CommandResult {
      stdout: """
        The 2x1 patch has 2 winning placements. The cell x,y is bit 4y + x.
        0x7  0,0 1,0 2,0
        0xe  1,0 2,0 3,0

        """,
    }
  })
}

test "a bad command line exits with 2" with scenarios {
  with_tool(() => {
    expect run_command("list ... --board 2x2")
      == CommandResult { exit_code: 2, stderr: "pairings: a shape needs at least one cell\n" }
    for arguments in ["list", "list xx", "list xx --board 0x2", "list xx --board 2x2 --patch 2x2"] {
      expect run_command(arguments) is CommandResult { exit_code: 2, stdout: "", .. }
    }
  })
}
