import server/scenarios { CommandResult, run_command }
import /src/fixtures { random_setup }
import /src/main { question_for, spelled, with_tool }

test "list prints each placement's mask and cells" with scenarios {
  with_tool(() => {
    expect run_command("list xx --board 2x2") == CommandResult {
      stdout: """
        The 2x2 board has 4 winning placements. The cell x,y is bit 2y + x.
        0x3  0,0 1,0
        0x5  0,0 0,1
        0xa  1,0 1,1
        0xc  0,1 1,1

        """,
    }

    expect run_command("list xxx --patch 2x1 --turns fixed") == CommandResult {
      stdout: """
        The 2x1 patch has 2 winning placements. The cell x,y is bit 4y + x.
        0x7  0,0 1,0 2,0
        0xe  1,0 2,0 3,0

        """,
    }
  })
}

test "on a patch, list prints one copy of each placement, with a margin" with scenarios {
  with_tool(() => {
    expect run_command("list xx./.xx --patch 2x1 --turns rotations") == CommandResult {
      stdout: """
        The 2x1 patch has 4 winning placements. The cell x,y is bit 4y + x.
        0x063  0,0 1,0 1,1 2,1
        0x132  1,0 0,1 1,1 0,2
        0x0c6  1,0 2,0 2,1 3,1
        0x264  2,0 1,1 2,1 1,2

        """,
    }
  })
}

test "list leaves out the placements that the defender has blocked" with scenarios {
  with_tool(() => {
    expect run_command("list 3-in-a-row --board 3x3 --builder '0,0 2,1' --defender '1,1 0,2'")
      == CommandResult {
        stdout: """
          The 3x3 board has 2 winning placements. The cell x,y is bit 3y + x.
          0x007  0,0 1,0 2,0
          0x124  2,0 2,1 2,2

          """,
      }
  })
}

test "a position has the model's placements, or is refused if the builder holds one" (seed: u64)
    with scenarios {
  setup = random_setup(seed)
  with_tool(() => {
    result = run_command("list {question_for(setup)}")
    expect result.exit_code == if setup.is_built() { 2 } else { 0 }
    if setup.is_built() { return }

    lines = result.stdout.lines()
    expect lines[0].contains(" has {setup.placements().size} winning")
    expect lines[1..].map(line => Text((line.cut(' ').1 else "").trim())).sorted()
      == setup.placements()
        .map(placement => spelled(placement.sorted_by(((x, y)) => (y, x))))
        .sorted()
  })
}
