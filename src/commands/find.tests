import server/scenarios { CommandResult, run_command }
import /src/fixtures { random_setup }
import /src/main { no_win, question_for, with_tool }
import /src/model { Copies, Point, Puzzle }
import /src/reader { Listing, Picture }

// A pairing that's found.

test "find prints a pairing that can be checked by eye" with scenarios {
  with_tool(() => {
    result = run_command("find xx/xx --patch 2x2")
    expect result.exit_code == 0 and result.stderr == ""
    (headline, rest) = result.stdout.cut('\n')
    expect headline.starts_with("Found a pairing for the 2x2 patch, after ")
    expect rest == """

           0   1   2   3

      0    •───•   •───•

      1 ───•   •───•   •───

      2    •───•   •───•

      3 ───•   •───•   •───

      A line joins partners that touch, and others share a label. A period has no partner.

      Each 2x2 patch has 2 pairs:
        (0,0 1,0)  (1,1 2,1)

      Every winning placement contains both cells of a pair, and no cell is in two pairs.

      """
  })
}

// Between them, these have diagonals, long labels, copies of a patch and a picture that's cut off.
test "five in a row or a column has a small patch on the endless board" with scenarios {
  with_tool(() => {
    expect run_command("find xxxxx") == CommandResult {
      stdout: """
        Found a pairing for the endless board, after 5,423 mask tests.

             0   1   2   3   4   5   6   7
                     │   │           │   │
        0    •───•   •   •   •───•   •   •

        1    •   •   •───•   •   •   •───•
             │   │           │   │
        2    •   •   •───•   •   •   •───•

        3    •───•   •   •   •───•   •   •
                     │   │           │   │
        4    •───•   •   •   •───•   •   •

        5    •   •   •───•   •   •   •───•
             │   │           │   │
        6    •   •   •───•   •   •   •───•

        7    •───•   •   •   •───•   •   •
                     │   │           │   │
        A line joins partners that touch, and others share a label. A period has no partner.

        Each 4x4 patch has 8 pairs:
          (0,0 1,0)  (0,1 0,2)  (1,1 1,2)  (2,1 3,1)  (2,2 3,2)  (0,3 1,3)  (2,3 2,4)
          (3,3 3,4)

        Every winning placement contains both cells of a pair, and no cell is in two pairs.

        """,
    }
  })
}

test "a patch is fitted to the stones of a position" with scenarios {
  with_tool(() => {
    expect run_command("find xxx/xxx --board 9x7 --builder 4,3 --builder 1,5 --defender 7,1")
      == CommandResult {
        stdout: """
          Found a pairing for this position, after 5,575 mask tests.

               0   1   2   3   4   5   6   7   8

          0    .   .   •   .   .   •   .   .   •
                       │           │           │
          1    •   .   •   •   .   •   •   O   •
               │           │           │
          2    •   .   •   •   .   •   •   .   •
                       │           │           │
          3    •   .   •   •   X   •   •   .   •
               │           │           │
          4    •   .   •   •   .   •   •   .   •
                       │           │           │
          5    •   X   •   •   .   •   •   .   •
               │           │           │
          6    •   .   .   •   .   .   •   .   .

          A line joins partners that touch, and others share a label. A period has no partner.

          It has 18 pairs:
            (2,0 2,1)  (5,0 5,1)  (8,0 8,1)  (0,1 0,2)  (3,1 3,2)  (6,1 6,2)  (2,2 2,3)
            (5,2 5,3)  (8,2 8,3)  (0,3 0,4)  (3,3 3,4)  (6,3 6,4)  (2,4 2,5)  (5,4 5,5)
            (8,4 8,5)  (0,5 0,6)  (3,5 3,6)  (6,5 6,6)

          Every winning placement contains both cells of a pair, and no cell is in two pairs.

          """,
      }
  })
}

test "the picture of a found pairing reads back as its list" with scenarios {
  (question, cell_count) = each(
    ("5-in-a-row --board 5x5", 5 * 5),
    ("8-in-a-row --board 14x14", 14 * 14),
    ("9-in-a-row --patch 8x8", 16 * 16),
    (".x./xxx/.x. --patch 12x4", 24 * 8),
    ("x.x.x.x.x --board 53x51", 50 * 50),
    ("x.x/.../x.x --board 11x7", 11 * 7),
    ("x......x......x --turns fixed --patch 2x1", 16 * 2),
  )
  with_tool(() => {
    output = run_command("find {question}").stdout
    picture = Picture.read(output)
    expect picture.symbols.size == cell_count
    picture.expect_listing(Listing.read(output))
  })
}

test "with no size, find answers for the endless board" with scenarios {
  with_tool(() => {
    found = run_command("find xx/xx")
    expect found.exit_code == 0
      and found.stdout.starts_with("Found a pairing for the endless board")
    expect found.stdout.contains("Each 2x2 patch has 2 pairs:")

    refuted = run_command("find xxx")
    expect refuted.exit_code == 1
    expect refuted.stdout.starts_with("There's no pairing for the endless board, as ")
    expect refuted.stdout.ends_with("show that the 3x3 board within it has none.\n{no_win}")
  })
}

test "a shape that doesn't fit needs no pairs" with scenarios {
  with_tool(() => {
    result = run_command("find xxx --board 2x2")
    expect result.exit_code == 0
    expect result.stdout.ends_with("The shape doesn't fit on the board, so no pairs are needed.\n")
  })
}

test "a position needs no pairs if every placement is blocked, or none fits" with scenarios {
  with_tool(() => {
    expect run_command("find xxx --board 4x1 --defender 1,0") == CommandResult {
      stdout: """
        Found a pairing for this position, after 0 mask tests.
        The defender's stones block every placement, so no pairs are needed.

        """,
    }

    expect run_command("find xxx --board 2x2 --defender 1,0").stdout.contains("doesn't fit")
    expect run_command("play xxx --board 4x1 --defender 1,0").stdout.contains("It's a draw")
  })
}

test "a shape that doesn't fit, or that contains another, leaves a question easy" with scenarios {
  question = each(
    "8-in-a-row 15-in-a-row --board 14x14",
    "xxxxx 101-in-a-row --board 100x100",
    "8-in-a-row 9-in-a-row --board 14x14",
    "xxxxxxx 9-in-a-row --board 14x14",
  )
  with_tool(() => {
    expect run_command("find {question} --effort 100").exit_code == 0
  })
}

// No pairing, or no verdict.

// Tic-tac-toe is a draw, although it has no pairing.
test "having no pairing isn't presented as a win for the builder" with scenarios {
  with_tool(() => {
    result = run_command("find 3-in-a-row --board 3x3")
    expect result.exit_code == 1
    expect result.stdout.starts_with("There's no pairing for the 3x3 board.")
    expect result.stdout.ends_with(no_win)
  })
}

test "a denial says how many mask tests it took" with scenarios {
  with_tool(() => {
    expect run_command("find 3-in-a-row --board 3x3") == CommandResult {
      exit_code: 1,
      stdout: """
        There's no pairing for the 3x3 board. It took 81 mask tests to rule them all out.
        That doesn't mean that the builder wins. The defender may have another way to hold.

        """,
    }
  })
}

test "a smaller board that rules a position out is named with its place" with scenarios {
  with_tool(() => {
    result = run_command("find 5-in-a-row --board 3000x3000 --defender 2,2")
    expect result.exit_code == 1
      and result.stdout.starts_with("There's no pairing for this position")
    expect result.stdout.ends_with(
      "the 6x6 board with its top left corner at 6,0 has none.\n{no_win}"
    )
  })
}

test "a smaller board is tried away from the defender's stones" with scenarios {
  with_tool(() => {
    expect run_command("find xxx --board 40x40 --defender 1,1") == CommandResult {
      exit_code: 1,
      stdout: """
        There's no pairing for this position, as 2,128 mask tests show that the 3x3 board with its top left corner at 3,0 has none.
        That doesn't mean that the builder wins. The defender may have another way to hold.

        """,
    }
  })
}

test "a search that gives up says that the question is open" with scenarios {
  with_tool(() => {
    result = run_command("find xxxx./...xx --board 6x6 --effort 1")
    expect result.exit_code == 3
    expect result.stdout.starts_with("Undecided: ") and result.stdout.ends_with(no_win)
  })
}

test "a line is answered even if one small board uses up the effort for all of them"
    with scenarios {
  with_tool(() => {
    result = run_command("find 8-in-a-row --effort 1")
    expect result.stderr == "" and result.exit_code == 3
    expect result.stdout.starts_with("Undecided: ")
  })
}

test "an undecided position says how many mask tests were made" with scenarios {
  with_tool(() => {
    expect run_command("find xxxx./...xx --board 7x7 --builder 0,1 --defender 0,0 --effort 1")
      == CommandResult {
        exit_code: 3,
        stdout: """
          Undecided: 546,942 mask tests found no pairing for this position, but there may be one. Try more --effort.
          That doesn't mean that the builder wins. The defender may have another way to hold.

          """,
      }
  })
}

test "a position can be undecided" with scenarios {
  with_tool(() => {
    result = run_command("find xxxx./...xx --board 7x7 --defender 0,0 --effort 1")
    expect result.exit_code == 3 and result.stdout.starts_with("Undecided: ")
    expect result.stdout.contains("for this position") and result.stdout.ends_with(no_win)
  })
}

// Comparisons with the model.

test "the answer is the model's, and the picture and the list both show a defense" (puzzle: Puzzle)
    with scenarios {
  if puzzle.points().is_empty() { return }
  with_tool(() => {
    kind = if puzzle.repeats { "patch" } else { "board" }
    result = run_command("find {puzzle.drawing()} --{kind} {puzzle.width}x{puzzle.height}")
    expect result.exit_code == if puzzle.has_pairing() { 0 } else { 1 }
    if result.exit_code != 0 or puzzle.placements().is_empty() { return }

    (listing, picture) = (Listing.read(result.stdout), Picture.read(result.stdout))
    picture.expect_listing(listing)
    copies = if puzzle.repeats { 4 } else { 1 }
    expect picture.symbols.size >= copies * puzzle.width * puzzle.height
    for placement in puzzle.placements() {
      expect placement.any(
        cell => listing.partner(cell) is some(partner) and placement.has(partner)
      )
    }
  })
}

test "the answer is the model's for two shapes, however they may be turned" (
  puzzle: Puzzle,
  gaps: [[Bool; 3]; 3],
  copies: Copies,
) with scenarios {
  other = Puzzle { ..puzzle, gaps }
  if puzzle.points().is_empty() or other.points().is_empty() { return }
  with_tool(() => {
    area = "--{if puzzle.repeats { "patch" } else { "board" }} {puzzle.width}x{puzzle.height}"
    result = run_command("find {puzzle.drawing()} {other.drawing()} {area} --turns {copies.name}")
    has_pairing = puzzle.can_spoil(puzzle.placements(copies) + other.placements(copies))
    expect result.exit_code == if has_pairing { 0 } else { 1 }
  })
}

test "on a position, the answer is the model's, and shows the stones and a defense" (seed: u64)
    with scenarios {
  setup = random_setup(seed)
  if setup.is_built() { return }
  with_tool(() => {
    result = run_command("find {question_for(setup)}")
    expect result.exit_code == if setup.has_pairing() { 0 } else { 1 }
    expect result.stdout.lines()[0].contains(" pairing for this position")
    if result.exit_code != 0 or setup.placements().is_empty() { return }

    var letters = Map<Point, Text>()
    for point in setup.cells(:builder) { letters[point] = "X" }
    for point in setup.cells(:defender) { letters[point] = "O" }
    listing = Listing.read(result.stdout)
    Picture.read(result.stdout).expect_listing(listing, letters)
    for placement in setup.placements() {
      expect placement.any(
        cell => listing.partner(cell) is some(partner) and placement.has(partner)
      )
    }
  })
}
