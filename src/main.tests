// These tests run the real main on a simulated machine.
import server/scenarios { CommandResult, run_command }

fn with_tool(scene: fn()) { scenarios.run(main, autostart: false, scene) }

test "list prints each orientation" with scenarios {
  with_tool(() => {
    expect run_command("list xxx") == CommandResult { stdout: "xxx\nx/x/x\n" }
    expect run_command("list xxx --turns fixed") == CommandResult { stdout: "xxx\n" }
  })
}

test "a bad command line exits with 2" with scenarios {
  with_tool(() => {
    expect run_command("list ...")
      == CommandResult { exit_code: 2, stderr: "pairings: a shape needs at least one cell\n" }
    expect run_command("list").exit_code == 2
  })
}
