// These tests run the real main on a simulated machine.
import random
import server/scenarios { CommandResult, becomes_true, run_command, start_command }
import ./fixtures { random_setup }
import ./model { Copies, Point, Puzzle, Setup }
import ./reader { Listing, Picture }

fn with_tool(scene: fn()) { scenarios.run(main, autostart: false, scene) }

test "list prints each placement's mask and cells" with scenarios {
  with_tool(() => {
    expect run_command("list xx --board 2x2") == CommandResult {
      stdout: """
        The 2x2 board has 4 winning placements. The cell x,y is bit 2y + x.
        0x3  0,0 1,0
        0x5  0,0 0,1
        0xa  1,0 1,1
        0xc  0,1 1,1

        """,
    }

    expect run_command("list xxx --patch 2x1 --turns fixed") == CommandResult {
      stdout: """
        The 2x1 patch has 2 winning placements. The cell x,y is bit 4y + x.
        0x7  0,0 1,0 2,0
        0xe  1,0 2,0 3,0

        """,
    }
  })
}

test "a bad command line exits with 2" with scenarios {
  with_tool(() => {
    expect run_command("list ... --board 2x2")
      == CommandResult { exit_code: 2, stderr: "pairings: a shape needs at least one cell\n" }
    for arguments in ["list", "list xx", "list xx --board 0x2", "list xx --board 2x2 --patch 2x2"] {
      expect run_command(arguments) is CommandResult { exit_code: 2, stdout: "", .. }
    }
  })
}

test "find prints a pairing that can be checked by eye" with scenarios {
  with_tool(() => {
    result = run_command("find xx/xx --patch 2x2")
    expect result.exit_code == 0 and result.stderr == ""
    (headline, rest) = result.stdout.cut('\n')
    expect headline.starts_with("Found a pairing for the 2x2 patch, after ")
    expect rest == """

           0   1   2   3

      0    •───•   •───•

      1 ───•   •───•   •───

      2    •───•   •───•

      3 ───•   •───•   •───

      A line joins partners that touch, and others share a label. A period has no partner.

      Each 2x2 patch has 2 pairs:
        (0,0 1,0)  (1,1 2,1)

      Every winning placement contains both cells of a pair, and no cell is in two pairs.

      """
  })
}

test "the answer is the model's, and the picture and the list both show a defense" (puzzle: Puzzle)
    with scenarios {
  if puzzle.points().is_empty() { return }
  with_tool(() => {
    kind = if puzzle.repeats { "patch" } else { "board" }
    result = run_command("find {puzzle.drawing()} --{kind} {puzzle.width}x{puzzle.height}")
    expect result.exit_code == if puzzle.has_pairing() { 0 } else { 1 }
    if result.exit_code != 0 or puzzle.placements().is_empty() { return }

    (listing, picture) = (Listing.read(result.stdout), Picture.read(result.stdout))
    picture.expect_listing(listing)
    copies = if puzzle.repeats { 4 } else { 1 }
    expect picture.symbols.size >= copies * puzzle.width * puzzle.height
    for placement in puzzle.placements() {
      expect placement.any(
        cell => listing.partner(cell) is some(partner) and placement.has(partner)
      )
    }
  })
}

test "the answer is the model's for two shapes, however they may be turned" (
  puzzle: Puzzle,
  gaps: [[Bool; 3]; 3],
  copies: Copies,
) with scenarios {
  other = Puzzle { ..puzzle, gaps }
  if puzzle.points().is_empty() or other.points().is_empty() { return }
  with_tool(() => {
    area = "--{if puzzle.repeats { "patch" } else { "board" }} {puzzle.width}x{puzzle.height}"
    result = run_command("find {puzzle.drawing()} {other.drawing()} {area} --turns {copies.name}")
    has_pairing = puzzle.can_spoil(puzzle.placements(copies) + other.placements(copies))
    expect result.exit_code == if has_pairing { 0 } else { 1 }
  })
}

test "a reflection only wins with every turn, and a quarter turn doesn't with none" with scenarios {
  with_tool(() => {
    for (turns, count) in [("all", 16), ("rotations", 8), ("fixed", 2)] {
      expect run_command("list xxx/x.. --board 3x3 --turns {turns}").stdout.count("0x") == count
    }
  })
}

test "a named line wins in every direction, whatever --turns says" with scenarios {
  turns = each("all", "rotations", "fixed")
  with_tool(() => {
    expect run_command("list 3-in-a-row --board 3x3 --turns {turns}").stdout.count("0x") == 8
    expect run_command("find 3-in-a-row --board 3x3 --turns {turns}").exit_code == 1
  })
}

// Between them, these have diagonals, long labels, copies of a patch and a picture that's cut off.
test "the picture of a found pairing reads back as its list" with scenarios {
  (question, cell_count) = each(
    ("5-in-a-row --board 5x5", 5 * 5),
    ("8-in-a-row --board 14x14", 14 * 14),
    ("9-in-a-row --patch 8x8", 16 * 16),
    (".x./xxx/.x. --patch 12x4", 24 * 8),
    ("x.x.x.x.x --board 53x51", 50 * 50),
    ("x.x/.../x.x --board 11x7", 11 * 7),
    ("x......x......x --turns fixed --patch 2x1", 16 * 2),
  )
  with_tool(() => {
    output = run_command("find {question}").stdout
    picture = Picture.read(output)
    expect picture.symbols.size == cell_count
    picture.expect_listing(Listing.read(output))
  })
}

test "a shape that doesn't fit needs no pairs" with scenarios {
  with_tool(() => {
    result = run_command("find xxx --board 2x2")
    expect result.exit_code == 0
    expect result.stdout.ends_with("The shape doesn't fit on the board, so no pairs are needed.\n")
  })
}

const no_win =
  "That doesn't mean that the builder wins. The defender may have another way to hold.\n"

// Tic-tac-toe is a draw, although it has no pairing.
test "having no pairing isn't presented as a win for the builder" with scenarios {
  with_tool(() => {
    result = run_command("find 3-in-a-row --board 3x3")
    expect result.exit_code == 1
    expect result.stdout.starts_with("There's no pairing for the 3x3 board.")
    expect result.stdout.ends_with(no_win)
  })
}

test "a search that gives up says that the question is open" with scenarios {
  with_tool(() => {
    result = run_command("find xxxx./...xx --board 6x6 --effort 1")
    expect result.exit_code == 3
    expect result.stdout.starts_with("Undecided: ") and result.stdout.ends_with(no_win)
  })
}

test "a line is answered even if one small board uses up the effort for all of them"
    with scenarios {
  with_tool(() => {
    result = run_command("find 8-in-a-row --effort 1")
    expect result.stderr == "" and result.exit_code == 3
    expect result.stdout.starts_with("Undecided: ")
  })
}

// Returns what's printed after the pairing.
fn transcript(arguments: Str, input: Str) -> Text {
  result = run_command("play {arguments}", input: input)
  expect result.exit_code == 0 and result.stderr == ""
  (_, played) = result.stdout.cut_text("{game.invitation}\n")
  played else panic("there was no game")
}

test "a game on a board ends in a draw, and a bad move costs nothing" with scenarios {
  with_tool(() => {
    expect transcript("xxx --board 4x1", "what\n\n4,0\n0,0\n1 0\n2,0\n") == """
      Type a cell as COLUMN,ROW, such as 2,0, or type quit.
      4,0 is off the board.

           0   1   2   3

      0    X   O───•   .

      You take 0,0, which has no partner. The defender takes 1,0.
      No placement through that cell is open to you.
      It's a draw: the defender has a cell in every winning placement.

      """
  })
}

test "a game on a patch follows the builder anywhere, until quit" with scenarios {
  with_tool(() => {
    expect transcript("xx/xx --patch 2x2", "-10, 21\n-11 21\nquit\n0,0\n") == """

            -12 -11 -10 -9

      19 ───•   •───•   •───

      20    •───•   •───•

      21 ───•   O───X   •───

      22    •───•   •───•

      You take -10,21, and the defender takes its partner, -11,21.
      Your best placement through that cell needs 3 more cells.
      -11,21 is taken.
      The pairing held for 1 move.

      """
  })
}

test "the end of the input ends a game" with scenarios {
  with_tool(() => {
    expect transcript("xx/xx --patch 2x2", "") == "The pairing held for 0 moves.\n"
  })
}

test "there's no game without a pairing" with scenarios {
  with_tool(() => {
    expect run_command("play 3-in-a-row --board 3x3", input: "1,1\n")
      == run_command("find 3-in-a-row --board 3x3")
  })
}

test "each move is answered before the next is typed" with scenarios {
  with_tool(() => {
    process = start_command("play xx/xx --patch 2x2")
    process.type_text("0,0\n")
    expect becomes_true(1s, () => process.stdout().contains("takes its partner, 1,0."))
    process.close_input()
    expect process.wait_for_exit(1s) == 0
  })
}

test "with no size, find answers for the endless board" with scenarios {
  with_tool(() => {
    found = run_command("find xx/xx")
    expect found.exit_code == 0
      and found.stdout.starts_with("Found a pairing for the endless board")
    expect found.stdout.contains("Each 2x2 patch has 2 pairs:")

    refuted = run_command("find xxx")
    expect refuted.exit_code == 1
    expect refuted.stdout.starts_with("There's no pairing for the endless board, as ")
    expect refuted.stdout.ends_with("show that the 3x3 board within it has none.\n{no_win}")
  })
}

test "several shapes are defended at once, and --turns chooses their copies" with scenarios {
  with_tool(() => {
    expect run_command("find xxx --turns fixed").exit_code == 0
    expect run_command("find xxx x/x/x --turns fixed").exit_code == 1
    expect run_command("find xx --board 2x2 --patch 2x2").exit_code == 2
  })
}

test "a large board is drawn in part, and the picture follows the game to its far corner"
    with scenarios {
  with_tool(() => {
    found = run_command("find xx/xx --board 60x60").stdout
    expect found.contains("Only the top left corner is drawn") and found.contains(" 49\n")
    expect found.count("(") == 1770 and found.contains("It has 1,770 pairs:")

    columns = transcript("xx/xx --board 60x60", "59,59\n").lines()[1]
    expect columns.trim().starts_with("10 ") and columns.ends_with(" 59")
  })
}

test "list leaves out the placements that the defender has blocked" with scenarios {
  with_tool(() => {
    expect run_command("list 3-in-a-row --board 3x3 --builder '0,0 2,1' --defender '1,1 0,2'")
      == CommandResult {
        stdout: """
          The 3x3 board has 2 winning placements. The cell x,y is bit 3y + x.
          0x007  0,0 1,0 2,0
          0x124  2,0 2,1 2,2

          """,
      }
  })
}

const commands: List<Text> = ["list", "find", "play"]

test "a bad position is refused, and the message says what's wrong with it" with scenarios {
  (options, named) = each(
    ("--board 3x3 --builder '0,0 2,1' --defender 2,1", "2,1 is given twice"),
    ("--board 3x3 --defender '1,2 0,0 1,2'", "1,2 is given twice"),
    ("--board 3x4 --builder '0,3 3,0'", "3,0 is off the board"),
    ("--board 3x3 --defender -1,0", "-1,0 is off the board"),
    ("--board 3x3 --builder '0,0 1,1,2'", "not as 1,1,2"),
    ("--board 3x3 --builder '1, 1'", "not as 1,"),
    ("--board 3x3 --defender b2", "not as b2"),
    ("--board 3x3 --defender 0,99999999999999999999", "0,99999999999999999999"),
    ("--board 4x4 --builder '3,1 2,2 1,3'", "already"),
    ("--patch 3x3 --builder 0,0", "stones need --board"),
    ("--patch 3x3 --defender 0,0", "stones need --board"),
    ("--builder 0,0", "--board"),
    ("--board 3x1 --builder 1,0 --builder 1,0", "1,0 is given twice"),
    ("--board 3x1 --builder '0,0 1,0' --builder 2,0", "already"),
    ("--builder 0,0 --builder ''", "--board"),
  )
  with_tool(() => {
    for command in commands + if options.contains("--board") { ["openings"] } else { [] } {
      result = run_command("{command} 3-in-a-row {options}", input: "quit\n")
      expect result.exit_code == 2 and result.stdout == "" and result.stderr.contains(named)
    }
  })
}

test "empty lists of stones change nothing" with scenarios {
  with_tool(() => {
    for command in commands {
      question = "{command} xx/xx {each("--board 3x3", "--patch 2x2")}"
      expect run_command("{question} --builder '' --defender ' '") == run_command(question)
    }
  })
}

test "a second list of stones adds to the first" with scenarios {
  with_tool(() => {
    position = "--builder '0,0 1,0 2,0' --defender '1,1 2,2 3,3'"
    expect run_command("openings 5-in-a-row --board 5x5 {position} --builder 3,0 --defender 4,4")
      == CommandResult {
        exit_code: 1,
        stdout: """
          4,0: no reply leaves a pairing
          0,1: reply 4,0
          2,1: reply 4,0
          3,1: reply 4,0
          4,1: reply 4,0
          0,2: reply 4,0
          1,2: reply 4,0
          3,2: reply 4,0
          4,2: reply 4,0
          0,3: reply 4,0
          1,3: reply 4,0
          2,3: reply 4,0
          4,3: reply 4,0
          0,4: reply 4,0
          1,4: reply 4,0
          2,4: reply 4,0
          3,4: reply 4,0
          Moves without an answer: 1 of 17.
          That doesn't mean that the builder wins. The defender may have another way to hold.

          """,
      }

    lists = "--defender 1,1 --builder 0,0 --defender 2,2 --defender ''"
    expect run_command("list 3-in-a-row --board 3x3 {lists}") == CommandResult {
      stdout: """
        The 3x3 board has 2 winning placements. The cell x,y is bit 3y + x.
        0x007  0,0 1,0 2,0
        0x049  0,0 0,1 0,2

        """,
    }
  })
}

fn spelled(points: [Point]) -> Text { points.map(((x, y)) => "{x},{y}").join(" ") }

fn question_for(setup: Setup) -> Text {
  (builder, defender) = (spelled(setup.cells(:builder)), spelled(setup.cells(:defender)))
  size = "{setup.puzzle.width}x{setup.puzzle.height}"
  "{setup.puzzle.drawing()} --board {size} --builder '{builder}' --defender '{defender}'"
}

test "a position has the model's placements, or is refused if the builder holds one" (seed: u64)
    with scenarios {
  setup = random_setup(seed)
  with_tool(() => {
    result = run_command("list {question_for(setup)}")
    expect result.exit_code == if setup.is_built() { 2 } else { 0 }
    if setup.is_built() { return }

    lines = result.stdout.lines()
    expect lines[0].contains(" has {setup.placements().size} winning")
    expect lines[1..].map(line => Text((line.cut(' ').1 else "").trim())).sorted()
      == setup.placements()
        .map(placement => spelled(placement.sorted_by(((x, y)) => (y, x))))
        .sorted()
  })
}

test "each command treats a player's lists as one, wherever they're cut" (seed: u64)
    with scenarios {
  setup = random_setup(seed)
  var rng = random.new(~seed), lists = List<(Str, Text)>()
  for mark in [model.Mark.builder, :defender] {
    var cells = setup.cells(mark)

    // This cell may be off the board, or be given twice.
    if rng.below(4) == 0 { cells.push((rng.below(4), rng.below(4))) }
    rng.shuffle(edit cells)
    for _ in 0..rng.below(4) {
      lists.push((mark.name, spelled(cells.split_off(rng.below(cells.size + 1)))))
    }

    lists.push((mark.name, spelled(cells)))
  }

  rng.shuffle(edit lists)
  apart = lists.map(((player, cells)) => "--{player} '{cells}'").join(" ")
  joined = ["builder", "defender"].map(player => {
    cells = lists.filter(list => list.0 == player).map(list => list.1).join(" ")
    "--{player} '{cells}'"
  })

  question = "{setup.puzzle.drawing()} --board {setup.puzzle.width}x{setup.puzzle.height}"
  with_tool(() => {
    for command in commands + ["openings"] {
      expect run_command("{command} {question} {apart}", input: "0,0\n")
        == run_command("{command} {question} {joined.join(" ")}", input: "0,0\n")
    }
  })
}

test "for any other repeated option, the last wins" with scenarios {
  with_tool(() => {
    options = "--board 3x2 --turns fixed"
    for command in commands + ["openings"] {
      expect run_command("{command} xx --board 9x9 --turns all {options}")
        == run_command("{command} xx {options}")
    }
  })
}

test "on a position, the answer is the model's, and shows the stones and a defense" (seed: u64)
    with scenarios {
  setup = random_setup(seed)
  if setup.is_built() { return }
  with_tool(() => {
    result = run_command("find {question_for(setup)}")
    expect result.exit_code == if setup.has_pairing() { 0 } else { 1 }
    expect result.stdout.lines()[0].contains(" pairing for this position")
    if result.exit_code != 0 or setup.placements().is_empty() { return }

    var letters = Map<Point, Text>()
    for point in setup.cells(:builder) { letters[point] = "X" }
    for point in setup.cells(:defender) { letters[point] = "O" }
    listing = Listing.read(result.stdout)
    Picture.read(result.stdout).expect_listing(listing, letters)
    for placement in setup.placements() {
      expect placement.any(
        cell => listing.partner(cell) is some(partner) and placement.has(partner)
      )
    }
  })
}

test "a position needs no pairs if every placement is blocked, or none fits" with scenarios {
  with_tool(() => {
    expect run_command("find xxx --board 4x1 --defender 1,0") == CommandResult {
      stdout: """
        Found a pairing for this position, after 0 mask tests.
        The defender's stones block every placement, so no pairs are needed.

        """,
    }

    expect run_command("find xxx --board 2x2 --defender 1,0").stdout.contains("doesn't fit")
    expect run_command("play xxx --board 4x1 --defender 1,0").stdout.contains("It's a draw")
  })
}

test "a smaller board that rules a position out is named with its place" with scenarios {
  with_tool(() => {
    result = run_command("find 5-in-a-row --board 3000x3000 --defender 2,2")
    expect result.exit_code == 1
      and result.stdout.starts_with("There's no pairing for this position")
    expect result.stdout.ends_with(
      "the 6x6 board with its top left corner at 6,0 has none.\n{no_win}"
    )
  })
}

test "a position can be undecided" with scenarios {
  with_tool(() => {
    result = run_command("find xxxx./...xx --board 7x7 --defender 0,0 --effort 1")
    expect result.exit_code == 3 and result.stdout.starts_with("Undecided: ")
    expect result.stdout.contains("for this position") and result.stdout.ends_with(no_win)
  })
}

test "a game starts from its position, whose stones are taken and aren't moves" with scenarios {
  with_tool(() => {
    expect transcript("xxx --board 7x1 --builder '0,0 6,0' --defender 3,0", "0,0\n3,0\n1,0\n")
      == """
        0,0 is taken.
        3,0 is taken.

             0   1   2   3   4   5   6

        0    X   X───O   O   •───•   X

        You take 1,0, and the defender takes its partner, 2,0.
        No placement through that cell is open to you.
        The pairing held for 1 move.

        """
  })
}

test "a reply that's asked for can end the game in a draw" with scenarios {
  with_tool(() => {
    input = "0,0 reply 3,0\n1,0\n"
    expect transcript("xxxxx --board 7x1", input) == """

           0   1   2   3   4   5   6

      0    X   .   .   O───•   .   .

      You take 0,0, and the defender takes 3,0, as you asked.
      No placement through that cell is open to you.
      It's a draw: the defender has a cell in every winning placement.

      """
  })
}

test "a reply can take a paired cell, and a line without one plays as usual" with scenarios {
  with_tool(() => {
    input = "3,0 reply 1,1\n1 0 REPLY 4 4\n3,2\n"
    expect transcript("6-in-a-row --board 6x6", input) == """

           0   1   2   3   4   5

      0    •   •   •   X   •───•
           │   │   │
      1    •   O   •   •───•   •
                               │
      2    .   •───•   •   •   •
                     \u{2571}     │
      3    •───•   •   .   •   .

      4    •───•   .   •   •   .
                       │     \u{2572}
      5    •───•   .   •   .   •

      You take 3,0, and the defender takes 1,1, as you asked.
      Your best placement through that cell needs 5 more cells.

           0   1   2   3   4   5

      0    •   X   •   X   •───•
           │   │   │
      1    •   O   •   •───•   •
                               │
      2    .   •───•   •   •   •
                     \u{2571}     │
      3    •───•   •   .   •   .

      4    •───•   .   •   O   .
                       │     \u{2572}
      5    •───•   .   •   .   •

      You take 1,0, and the defender takes 4,4, as you asked.
      Your best placement through that cell needs 4 more cells.

           0   1   2   3   4   5

      0    •   X   •   X   •───•
           │   │   │
      1    •   O   •   •───•   •
                               │
      2    .   •───•   X   •   •
                     \u{2571}     │
      3    •───•   O   .   •   .

      4    •───•   .   •   O   .
                       │     \u{2572}
      5    •───•   .   •   .   •

      You take 3,2, and the defender takes its partner, 2,3.
      Your best placement through that cell needs 4 more cells.
      The pairing held for 3 moves.

      """
  })
}

test "a bad move is named before a bad reply, and neither cell is played" with scenarios {
  with_tool(() => {
    input = "0,0 reply 8,0\n0,0 reply 0,0\n9,0 reply 8,0\n0,0 reply 7,0\n7,0 reply 8,0\n3,0 reply 7,0\n3,0 reply 0,0\n"
    expect transcript("xxxx --board 8x1", input) == """
      8,0 is off the board.
      0,0 is taken.
      9,0 is off the board.

           0   1   2   3   4   5   6   7

      0    X   •───•   .   •───•   .   O

      You take 0,0, and the defender takes 7,0, as you asked.
      Your best placement through that cell needs 3 more cells.
      7,0 is taken.
      7,0 is taken.
      0,0 is taken.
      The pairing held for 1 move.

      """
  })
}

test "a line that can't be read is refused before its cells are looked at" with scenarios {
  with_tool(() => {
    input = "0,0 reply\nreply 3,0\n9,0 reply 3\n0,0 3,0\n0,0 reply 3,0 reply 6,0\n"
    expect transcript("xxxx --board 8x1", input) == """
      Type a cell as COLUMN,ROW, such as 2,0, or type quit.
      Type a cell as COLUMN,ROW, such as 2,0, or type quit.
      Type a cell as COLUMN,ROW, such as 2,0, or type quit.
      Type a cell as COLUMN,ROW, such as 2,0, or type quit.
      Type a cell as COLUMN,ROW, such as 2,0, or type quit.
      The pairing held for 0 moves.

      """
  })
}

test "a reply can't take a position's stone" with scenarios {
  with_tool(() => {
    input = "1,0 reply 0,0\n1,0 reply 7,0\n1,0 reply 4,0\n2,0\n"
    expect transcript("xxxx --board 8x1 --builder 0,0 --defender 7,0", input) == """
      0,0 is taken.
      7,0 is taken.

           0   1   2   3   4   5   6   7

      0    X   X   •───•   O   •───•   O

      You take 1,0, and the defender takes 4,0, as you asked.
      Your best placement through that cell needs 2 more cells.

           0   1   2   3   4   5   6   7

      0    X   X   X───O   O   •───•   O

      You take 2,0, and the defender takes its partner, 3,0.
      No placement through that cell is open to you.
      It's a draw: the defender has a cell in every winning placement.

      """
  })
}

test "on an endless board, the picture doesn't follow a reply" with scenarios {
  with_tool(() => {
    input = "2,0 reply -1,0\n-1,0\n5,0 reply 3,0\n"
    expect transcript("xxxx --turns fixed --patch 3x1", input) == """

           0   1   2   3   4   5

      0    •───•   X   •───•   .

      1    •───•   .   •───•   .

      You take 2,0, and the defender takes -1,0, as you asked.
      Your best placement through that cell needs 3 more cells.
      -1,0 is taken.

           0   1   2   3   4   5

      0    •───•   X   O───•   X

      1    •───•   .   •───•   .

      You take 5,0, and the defender takes 3,0, as you asked.
      Your best placement through that cell needs 3 more cells.
      The pairing held for 2 moves.

      """
  })
}

test "a reply can't draw the defender away from a free partner" with scenarios {
  with_tool(() => {
    input = "1,0 reply 4,0\n1,0 reply 1,0\n1,0 reply 3,0\n1,0 reply 2,0\n"
    expect transcript("xxx --board 4x1", input) == """
      4,0 is off the board.
      1,0 is taken.
      The defender must answer 1,0 with its partner, 2,0.

           0   1   2   3

      0    .   X───O   .

      You take 1,0, and the defender takes 2,0, as you asked.
      No placement through that cell is open to you.
      It's a draw: the defender has a cell in every winning placement.

      """
  })
}

test "4-in-a-row on 4x4 has no pairing, but a reply to every move leaves one" with scenarios {
  with_tool(() => {
    expect run_command("openings 4-in-a-row --board 4x4") == CommandResult {
      stdout: """
        0,0: reply 3,0
        1,0: reply 0,0
        2,0: reply 0,0
        3,0: reply 0,0
        0,1: reply 0,0
        1,1: reply 0,0
        2,1: reply 0,0
        3,1: reply 0,0
        0,2: reply 0,0
        1,2: reply 0,0
        2,2: reply 0,0
        3,2: reply 0,0
        0,3: reply 0,0
        1,3: reply 0,0
        2,3: reply 0,0
        3,3: reply 0,0
        Every move has an answer, so the defender holds.

        """,
    }
  })
}

test "openings counts the moves that have no reply" with scenarios {
  with_tool(() => {
    expect run_command("openings 3-in-a-row --board 3x3 --builder 0,0 --defender 1,1")
      == CommandResult {
        exit_code: 1,
        stdout: """
          1,0: reply 2,0
          2,0: no reply leaves a pairing
          0,1: reply 0,2
          2,1: reply 2,0
          0,2: no reply leaves a pairing
          1,2: reply 0,2
          2,2: no reply leaves a pairing
          Moves without an answer: 3 of 7.
          That doesn't mean that the builder wins. The defender may have another way to hold.

          """,
      }
  })
}

test "a reply is the first in reading order that leaves a pairing" with scenarios {
  with_tool(() => {
    expect run_command("openings xx --board 5x1 --defender 1,0") == CommandResult {
      exit_code: 1,
      stdout: """
        0,0: reply 2,0
        2,0: reply 3,0
        3,0: no reply leaves a pairing
        4,0: reply 3,0
        Moves without an answer: 1 of 4.
        That doesn't mean that the builder wins. The defender may have another way to hold.

        """,
    }
  })
}

test "a move that fills the board is answered" with scenarios {
  with_tool(() => {
    expect run_command("openings xxx --board 3x1 --builder 0,0 --defender 1,0") == CommandResult {
      stdout: """
        2,0: fills the board
        Every move has an answer, so the defender holds.

        """,
    }
  })
}

test "a move that completes the shape has no reply, even if it fills the board" with scenarios {
  with_tool(() => {
    expect run_command("openings xxx --board 3x1 --builder '0,0 1,0'") == CommandResult {
      exit_code: 1,
      stdout: """
        2,0: no reply leaves a pairing
        Moves without an answer: 1 of 1.
        That doesn't mean that the builder wins. The defender may have another way to hold.

        """,
    }
  })
}

test "the defender holds a full board" with scenarios {
  with_tool(() => {
    expect run_command("openings xx --board 2x1 --builder 0,0 --defender 1,0")
      == CommandResult { stdout: "Every move has an answer, so the defender holds.\n" }
  })
}

test "undecided moves have no answer, and exit with 3 unless some move has no reply"
    with scenarios {
  with_tool(() => {
    question = "openings xxxx./...xx --board 9x9 --effort 1"
    open = run_command(question)
    expect open.exit_code == 3 and open.stdout.starts_with("0,0: undecided\n")
    expect open.stdout.ends_with("Moves without an answer: 81 of 81.\n{no_win}")

    threatened = run_command("{question} --builder '4,7 5,7 6,7 7,7 7,8'")
    expect threatened.exit_code == 1 and threatened.stdout.contains(": undecided\n")
    expect threatened.stdout.contains("8,8: no reply leaves a pairing\n")
  })
}

test "openings needs a board, and takes --turns" with scenarios {
  with_tool(() => {
    expect run_command("openings xx").exit_code == 2
    expect run_command("openings xx --patch 2x2").exit_code == 2
    expect run_command("openings xx --board 2x2").exit_code == 1
    expect run_command("openings xx --board 2x2 --turns fixed").exit_code == 0
  })
}

test "a shape that doesn't fit, or that contains another, leaves a question easy" with scenarios {
  question = each(
    "8-in-a-row 15-in-a-row --board 14x14",
    "xxxxx 101-in-a-row --board 100x100",
    "8-in-a-row 9-in-a-row --board 14x14",
    "xxxxxxx 9-in-a-row --board 14x14",
  )
  with_tool(() => {
    expect run_command("find {question} --effort 100").exit_code == 0
  })
}

test "such a shape leaves every opening its first reply" with scenarios {
  var expected = "0,0: reply 1,0\n"
  for index in 1..13 * 13 { expected.add("{index % 13},{index / 13}: reply 0,0\n") }
  with_tool(() => {
    expect run_command("openings 8-in-a-row {each(15, 9)}-in-a-row --board 13x13")
      == CommandResult { stdout: "{expected}Every move has an answer, so the defender holds.\n" }
  })
}

// The efforts are small, so that any work that's spent on the needless shape will show.
test "such a shape changes nothing that find or openings prints for a board" (seed: u64)
    with scenarios {
  var rng = random.new(seed)
  (width, height, length) = (4 + rng.below(9), 4 + rng.below(9), 4 + rng.below(5))
  drawing = fixtures.random_drawing(edit rng, 3 + rng.below(5))
  (base, larger) = [
    ("{length}-in-a-row", "{length + 1 + rng.below(3)}-in-a-row"),
    ("x".repeat(length), "x".repeat(length) + ".x"),
    (drawing, "{fixtures.random_drawing(edit rng, 1 + rng.below(3))}/{drawing}"),
  ][rng.below(3)]
  too_long = max(width, height) + 1 + rng.below(3)
  needless = [larger, "{too_long}-in-a-row", "x{".".repeat(too_long)}x"][rng.below(3)]
  both = ["{base} {needless}", "{needless} {base}"][rng.below(2)]

  stones = ["", "--builder 2,3", "--builder 1,1 --defender '3,2 0,1'"][rng.below(3)]
  turns = ["all", "rotations", "fixed"][rng.below(3)]
  options = "--board {width}x{height} {stones} --turns {turns} --effort {1 + rng.below(3)}"
  with_tool(() => {
    for command in ["find", "openings"] {
      alone = run_command("{command} {base} {options}")
      expect alone.stderr == "" and run_command("{command} {both} {options}") == alone
    }
  })
}

test "list and a game still count such a shape's placements" with scenarios {
  with_tool(() => {
    expect run_command("list xx xxx 4-in-a-row --board 3x1") == CommandResult {
      stdout: """
        The 3x1 board has 3 winning placements. The cell x,y is bit 3y + x.
        0x3  0,0 1,0
        0x7  0,0 1,0 2,0
        0x6  1,0 2,0

        """,
    }

    // Only the larger shape has a placement through 0,1.
    game = run_command(
      "play xxx xxx/x.. --board 3x2 --turns fixed --defender 2,1",
      input: "0,1 reply 1,1\n",
    )
    expect game.stdout.contains("Your best placement through that cell needs 3 more cells.")
  })
}
