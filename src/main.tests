// These tests run the real main on a simulated machine. They cover the command line that all the
// commands share, and each command's own tests are in commands/.
import random
import server/scenarios { CommandResult, run_command }
import ./fixtures { random_setup }
import ./model { Point, Setup }

pub fn with_tool(scene: fn()) { scenarios.run(main, autostart: false, scene) }

pub const no_win =
  "That doesn't mean that the builder wins. The defender may have another way to hold.\n"

pub fn spelled(points: [Point]) -> Text { points.map(((x, y)) => "{x},{y}").join(" ") }

pub fn question_for(setup: Setup) -> Text {
  (builder, defender) = (spelled(setup.cells(:builder)), spelled(setup.cells(:defender)))
  size = "{setup.puzzle.width}x{setup.puzzle.height}"
  "{setup.puzzle.drawing()} --board {size} --builder '{builder}' --defender '{defender}'"
}

const commands: List<Text> = ["list", "find", "play", "openings"]

// Only openings can't do without a board.
fn commands_taking(options: Str) -> List<Text> {
  commands.filter(command => command != "openings" or options.contains("--board"))
}

test "a bad command line exits with 2" with scenarios {
  with_tool(() => {
    expect run_command("list ... --board 2x2")
      == CommandResult { exit_code: 2, stderr: "pairings: a shape needs at least one cell\n" }
    for arguments in ["list", "list xx", "list xx --board 0x2", "list xx --board 2x2 --patch 2x2"] {
      expect run_command(arguments) is CommandResult { exit_code: 2, stdout: "", .. }
    }
  })
}

test "several shapes are defended at once, and --turns chooses their copies" with scenarios {
  with_tool(() => {
    expect run_command("find xxx --turns fixed").exit_code == 0
    expect run_command("find xxx x/x/x --turns fixed").exit_code == 1
    expect run_command("find xx --board 2x2 --patch 2x2").exit_code == 2
  })
}

test "a reflection only wins with every turn, and a quarter turn doesn't with none" with scenarios {
  with_tool(() => {
    for (turns, count) in [("all", 16), ("rotations", 8), ("fixed", 2)] {
      expect run_command("list xxx/x.. --board 3x3 --turns {turns}").stdout.count("0x") == count
    }
  })
}

test "a named line wins in every direction, whatever --turns says" with scenarios {
  turns = each("all", "rotations", "fixed")
  with_tool(() => {
    expect run_command("list 3-in-a-row --board 3x3 --turns {turns}").stdout.count("0x") == 8
    expect run_command("find 3-in-a-row --board 3x3 --turns {turns}").exit_code == 1
  })
}

test "a bad position is refused, and the message says what's wrong with it" with scenarios {
  (options, named) = each(
    ("--board 3x3 --builder '0,0 2,1' --defender 2,1", "2,1 is given twice"),
    ("--board 3x3 --defender '1,2 0,0 1,2'", "1,2 is given twice"),
    ("--board 3x4 --builder '0,3 3,0'", "3,0 is off the board"),
    ("--board 3x3 --defender -1,0", "-1,0 is off the board"),
    ("--board 3x3 --builder '0,0 1,1,2'", "not as 1,1,2"),
    ("--board 3x3 --builder '1, 1'", "not as 1,"),
    ("--board 3x3 --defender b2", "not as b2"),
    ("--board 3x3 --defender 0,99999999999999999999", "0,99999999999999999999"),
    ("--board 4x4 --builder '3,1 2,2 1,3'", "already"),
    ("--patch 3x3 --builder 0,0", "stones need --board"),
    ("--patch 3x3 --defender 0,0", "stones need --board"),
    ("--builder 0,0", "--board"),
    ("--board 3x1 --builder 1,0 --builder 1,0", "1,0 is given twice"),
    ("--board 3x1 --builder '0,0 1,0' --builder 2,0", "already"),
    ("--builder 0,0 --builder ''", "--board"),
  )
  with_tool(() => {
    for command in commands_taking(options) {
      result = run_command("{command} 3-in-a-row {options}", input: "quit\n")
      expect result.exit_code == 2 and result.stdout == "" and result.stderr.contains(named)
    }
  })
}

test "empty lists of stones change nothing" with scenarios {
  area = each("--board 3x3", "--patch 2x2")
  with_tool(() => {
    for command in commands_taking(area) {
      question = "{command} xx/xx {area}"
      expect run_command("{question} --builder '' --defender ' '") == run_command(question)
    }
  })
}

test "a second list of stones adds to the first" with scenarios {
  with_tool(() => {
    position = "--builder '0,0 1,0 2,0' --defender '1,1 2,2 3,3'"
    expect run_command("openings 5-in-a-row --board 5x5 {position} --builder 3,0 --defender 4,4")
      == CommandResult {
        exit_code: 1,
        stdout: """
          4,0: no reply leaves a pairing
          0,1: reply 4,0
          2,1: reply 4,0
          3,1: reply 4,0
          4,1: reply 4,0
          0,2: reply 4,0
          1,2: reply 4,0
          3,2: reply 4,0
          4,2: reply 4,0
          0,3: reply 4,0
          1,3: reply 4,0
          2,3: reply 4,0
          4,3: reply 4,0
          0,4: reply 4,0
          1,4: reply 4,0
          2,4: reply 4,0
          3,4: reply 4,0
          Moves without an answer: 1 of 17.
          That doesn't mean that the builder wins. The defender may have another way to hold.

          """,
      }

    lists = "--defender 1,1 --builder 0,0 --defender 2,2 --defender ''"
    expect run_command("list 3-in-a-row --board 3x3 {lists}") == CommandResult {
      stdout: """
        The 3x3 board has 2 winning placements. The cell x,y is bit 3y + x.
        0x007  0,0 1,0 2,0
        0x049  0,0 0,1 0,2

        """,
    }
  })
}

test "each command treats a player's lists as one, wherever they're cut" (seed: u64)
    with scenarios {
  setup = random_setup(seed)
  var rng = random.new(~seed), lists = List<(Str, Text)>()
  for mark in [model.Mark.builder, :defender] {
    var cells = setup.cells(mark)

    // This cell may be off the board, or be given twice.
    if rng.below(4) == 0 { cells.push((rng.below(4), rng.below(4))) }
    rng.shuffle(edit cells)
    for _ in 0..rng.below(4) {
      lists.push((mark.name, spelled(cells.split_off(rng.below(cells.size + 1)))))
    }

    lists.push((mark.name, spelled(cells)))
  }

  rng.shuffle(edit lists)
  apart = lists.map(((player, cells)) => "--{player} '{cells}'").join(" ")
  joined = ["builder", "defender"].map(player => {
    cells = lists.filter(list => list.0 == player).map(list => list.1).join(" ")
    "--{player} '{cells}'"
  })

  question = "{setup.puzzle.drawing()} --board {setup.puzzle.width}x{setup.puzzle.height}"
  with_tool(() => {
    for command in commands {
      expect run_command("{command} {question} {apart}", input: "0,0\n")
        == run_command("{command} {question} {joined.join(" ")}", input: "0,0\n")
    }
  })
}

test "for a repeated option that isn't a list of stones, the last wins" with scenarios {
  with_tool(() => {
    options = "--board 3x2 --turns fixed"
    for command in commands {
      expect run_command("{command} xx --board 9x9 --turns all {options}")
        == run_command("{command} xx {options}")
    }
  })
}

// A shape is needless if it doesn't fit, or contains another. The efforts are small, so that any
// work that's spent on it will show.
test "a needless shape changes nothing that find or openings prints for a board" (seed: u64)
    with scenarios {
  var rng = random.new(seed)
  (width, height, length) = (4 + rng.below(9), 4 + rng.below(9), 4 + rng.below(5))
  drawing = fixtures.random_drawing(edit rng, 3 + rng.below(5))
  (base, larger) = [
    ("{length}-in-a-row", "{length + 1 + rng.below(3)}-in-a-row"),
    ("x".repeat(length), "x".repeat(length) + ".x"),
    (drawing, "{fixtures.random_drawing(edit rng, 1 + rng.below(3))}/{drawing}"),
  ][rng.below(3)]
  too_long = max(width, height) + 1 + rng.below(3)
  needless = [larger, "{too_long}-in-a-row", "x{".".repeat(too_long)}x"][rng.below(3)]
  both = ["{base} {needless}", "{needless} {base}"][rng.below(2)]

  stones = ["", "--builder 2,3", "--builder 1,1 --defender '3,2 0,1'"][rng.below(3)]
  turns = ["all", "rotations", "fixed"][rng.below(3)]
  options = "--board {width}x{height} {stones} --turns {turns} --effort {1 + rng.below(3)}"
  with_tool(() => {
    for command in ["find", "openings"] {
      alone = run_command("{command} {base} {options}")
      expect alone.stderr == "" and run_command("{command} {both} {options}") == alone
    }
  })
}

test "list and a game still count the placements of a shape that contains another" with scenarios {
  with_tool(() => {
    expect run_command("list xx xxx 4-in-a-row --board 3x1") == CommandResult {
      stdout: """
        The 3x1 board has 3 winning placements. The cell x,y is bit 3y + x.
        0x3  0,0 1,0
        0x7  0,0 1,0 2,0
        0x6  1,0 2,0

        """,
    }

    // Only the larger shape has a placement through 0,1.
    game = run_command(
      "play xxx xxx/x.. --board 3x2 --turns fixed --defender 2,1",
      input: "0,1 reply 1,1\n",
    )
    expect game.stdout.contains("Your best placement through that cell needs 3 more cells.")
  })
}
