import server/scenarios { CommandResult, becomes_true, run_command, start_command }
import /src/game
import /src/main { with_tool }

// Returns what's printed after the pairing.
fn transcript(arguments: Str, input: Str) -> Text {
  result = run_command("play {arguments}", input: input)
  expect result.exit_code == 0 and result.stderr == ""
  (_, played) = result.stdout.cut_text("{game.invitation}\n")
  played else panic("there was no game")
}

// A plain game.

test "a game on a board ends in a draw, and a bad move costs nothing" with scenarios {
  with_tool(() => {
    expect transcript("xxx --board 4x1", "what\n\n4,0\n0,0\n1 0\n2,0\n") == """
      Type a cell as COLUMN,ROW, such as 2,0, or type quit.
      4,0 is off the board.

           0   1   2   3

      0    X   O───•   .

      You take 0,0, which has no partner. The defender takes 1,0.
      No placement through that cell is open to you.
      It's a draw: the defender has a cell in every winning placement.

      """
  })
}

test "a game on a patch follows the builder anywhere, until quit" with scenarios {
  with_tool(() => {
    expect transcript("xx/xx --patch 2x2", "-10, 21\n-11 21\nquit\n0,0\n") == """

            -12 -11 -10 -9

      19 ───•   •───•   •───

      20    •───•   •───•

      21 ───•   O───X   •───

      22    •───•   •───•

      You take -10,21, and the defender takes its partner, -11,21.
      Your best placement through that cell needs 3 more cells.
      -11,21 is taken.
      The pairing held for 1 move.

      """
  })
}

test "a label outlasts its partner, a blank line is skipped, and q ends the game" with scenarios {
  with_tool(() => {
    expect run_command("play 5-in-a-row --board 5x5", input: "1,0\n\n4,0\nq\n2,2\n")
      == CommandResult {
        stdout: """
          Found a pairing for the 5x5 board, after 5,825 mask tests.

               0   1   2   3   4

          0    a   .   •   b   a
                       │
          1    c   d   •   •   c
                         \u{2571}
          2    •───•   •   b   e

          3    •   •   f   d   f
               │   │
          4    •   •   •───•   e

          A line joins partners that touch, and others share a label. A period has no partner.

          It has 12 pairs:
            (0,0 4,0)  (2,0 2,1)  (3,0 3,2)  (0,1 4,1)  (1,1 3,3)  (3,1 2,2)  (0,2 1,2)
            (4,2 4,4)  (0,3 0,4)  (1,3 1,4)  (2,3 4,3)  (2,4 3,4)

          Every winning placement contains both cells of a pair, and no cell is in two pairs.

          Try to beat it. You're X, and the defender is O. Type a cell as COLUMN,ROW, or quit.

               0   1   2   3   4

          0    a   X   •   b   a
                       │
          1    O   d   •   •   c
                         \u{2571}
          2    •───•   •   b   e

          3    •   •   f   d   f
               │   │
          4    •   •   •───•   e

          You take 1,0, which has no partner. The defender takes 0,1.
          Your best placement through that cell needs 4 more cells.

               0   1   2   3   4

          0    O   X   •   b   X
                       │
          1    O   d   •   •   c
                         \u{2571}
          2    •───•   •   b   e

          3    •   •   f   d   f
               │   │
          4    •   •   •───•   e

          You take 4,0, and the defender takes its partner, 0,0.
          Your best placement through that cell needs 4 more cells.
          The pairing held for 2 moves.

          """,
      }
  })
}

test "a game starts from its position, whose stones are taken and aren't moves" with scenarios {
  with_tool(() => {
    expect transcript("xxx --board 7x1 --builder '0,0 6,0' --defender 3,0", "0,0\n3,0\n1,0\n")
      == """
        0,0 is taken.
        3,0 is taken.

             0   1   2   3   4   5   6

        0    X   X───O   O   •───•   X

        You take 1,0, and the defender takes its partner, 2,0.
        No placement through that cell is open to you.
        The pairing held for 1 move.

        """
  })
}

test "a large board is drawn in part, and the picture follows the game to its far corner"
    with scenarios {
  with_tool(() => {
    found = run_command("find xx/xx --board 60x60").stdout
    expect found.contains("Only the top left corner is drawn") and found.contains(" 49\n")
    expect found.count("(") == 1770 and found.contains("It has 1,770 pairs:")

    columns = transcript("xx/xx --board 60x60", "59,59\n").lines()[1]
    expect columns.trim().starts_with("10 ") and columns.ends_with(" 59")
  })
}

test "the end of the input ends a game" with scenarios {
  with_tool(() => {
    expect transcript("xx/xx --patch 2x2", "") == "The pairing held for 0 moves.\n"
  })
}

test "there's no game without a pairing" with scenarios {
  with_tool(() => {
    expect run_command("play 3-in-a-row --board 3x3", input: "1,1\n")
      == run_command("find 3-in-a-row --board 3x3")
  })
}

test "each move is answered before the next is typed" with scenarios {
  with_tool(() => {
    process = start_command("play xx/xx --patch 2x2")
    process.type_text("0,0\n")
    expect becomes_true(1s, () => process.stdout().contains("takes its partner, 1,0."))
    process.close_input()
    expect process.wait_for_exit(1s) == 0
  })
}

// Suggested replies.

test "a reply that's asked for can end the game in a draw" with scenarios {
  with_tool(() => {
    input = "0,0 reply 3,0\n1,0\n"
    expect transcript("xxxxx --board 7x1", input) == """

           0   1   2   3   4   5   6

      0    X   .   .   O───•   .   .

      You take 0,0, and the defender takes 3,0, as you asked.
      No placement through that cell is open to you.
      It's a draw: the defender has a cell in every winning placement.

      """
  })
}

test "a reply can take a paired cell, and a line without one plays as usual" with scenarios {
  with_tool(() => {
    input = "3,0 reply 1,1\n1 0 REPLY 4 4\n3,2\n"
    expect transcript("6-in-a-row --board 6x6", input) == """

           0   1   2   3   4   5

      0    •   •   •   X   •───•
           │   │   │
      1    •   O   •   •───•   •
                               │
      2    .   •───•   •   •   •
                     \u{2571}     │
      3    •───•   •   .   •   .

      4    •───•   .   •   •   .
                       │     \u{2572}
      5    •───•   .   •   .   •

      You take 3,0, and the defender takes 1,1, as you asked.
      Your best placement through that cell needs 5 more cells.

           0   1   2   3   4   5

      0    •   X   •   X   •───•
           │   │   │
      1    •   O   •   •───•   •
                               │
      2    .   •───•   •   •   •
                     \u{2571}     │
      3    •───•   •   .   •   .

      4    •───•   .   •   O   .
                       │     \u{2572}
      5    •───•   .   •   .   •

      You take 1,0, and the defender takes 4,4, as you asked.
      Your best placement through that cell needs 4 more cells.

           0   1   2   3   4   5

      0    •   X   •   X   •───•
           │   │   │
      1    •   O   •   •───•   •
                               │
      2    .   •───•   X   •   •
                     \u{2571}     │
      3    •───•   O   .   •   .

      4    •───•   .   •   O   .
                       │     \u{2572}
      5    •───•   .   •   .   •

      You take 3,2, and the defender takes its partner, 2,3.
      Your best placement through that cell needs 4 more cells.
      The pairing held for 3 moves.

      """
  })
}

test "on an endless board, the picture doesn't follow a reply" with scenarios {
  with_tool(() => {
    input = "2,0 reply -1,0\n-1,0\n5,0 reply 3,0\n"
    expect transcript("xxxx --turns fixed --patch 3x1", input) == """

           0   1   2   3   4   5

      0    •───•   X   •───•   .

      1    •───•   .   •───•   .

      You take 2,0, and the defender takes -1,0, as you asked.
      Your best placement through that cell needs 3 more cells.
      -1,0 is taken.

           0   1   2   3   4   5

      0    •───•   X   O───•   X

      1    •───•   .   •───•   .

      You take 5,0, and the defender takes 3,0, as you asked.
      Your best placement through that cell needs 3 more cells.
      The pairing held for 2 moves.

      """
  })
}

test "a reply can't draw the defender away from a free partner" with scenarios {
  with_tool(() => {
    input = "1,0 reply 4,0\n1,0 reply 1,0\n1,0 reply 3,0\n1,0 reply 2,0\n"
    expect transcript("xxx --board 4x1", input) == """
      4,0 is off the board.
      1,0 is taken.
      The defender must answer 1,0 with its partner, 2,0.

           0   1   2   3

      0    .   X───O   .

      You take 1,0, and the defender takes 2,0, as you asked.
      No placement through that cell is open to you.
      It's a draw: the defender has a cell in every winning placement.

      """
  })
}

test "a reply can't take a position's stone" with scenarios {
  with_tool(() => {
    input = "1,0 reply 0,0\n1,0 reply 7,0\n1,0 reply 4,0\n2,0\n"
    expect transcript("xxxx --board 8x1 --builder 0,0 --defender 7,0", input) == """
      0,0 is taken.
      7,0 is taken.

           0   1   2   3   4   5   6   7

      0    X   X   •───•   O   •───•   O

      You take 1,0, and the defender takes 4,0, as you asked.
      Your best placement through that cell needs 2 more cells.

           0   1   2   3   4   5   6   7

      0    X   X   X───O   O   •───•   O

      You take 2,0, and the defender takes its partner, 3,0.
      No placement through that cell is open to you.
      It's a draw: the defender has a cell in every winning placement.

      """
  })
}

test "a bad move is named before a bad reply, and neither cell is played" with scenarios {
  with_tool(() => {
    input = "0,0 reply 8,0\n0,0 reply 0,0\n9,0 reply 8,0\n0,0 reply 7,0\n7,0 reply 8,0\n3,0 reply 7,0\n3,0 reply 0,0\n"
    expect transcript("xxxx --board 8x1", input) == """
      8,0 is off the board.
      0,0 is taken.
      9,0 is off the board.

           0   1   2   3   4   5   6   7

      0    X   •───•   .   •───•   .   O

      You take 0,0, and the defender takes 7,0, as you asked.
      Your best placement through that cell needs 3 more cells.
      7,0 is taken.
      7,0 is taken.
      0,0 is taken.
      The pairing held for 1 move.

      """
  })
}

test "a line that can't be read is refused before its cells are looked at" with scenarios {
  with_tool(() => {
    input = "0,0 reply\nreply 3,0\n9,0 reply 3\n0,0 3,0\n0,0 reply 3,0 reply 6,0\n"
    expect transcript("xxxx --board 8x1", input) == """
      Type a cell as COLUMN,ROW, such as 2,0, or type quit.
      Type a cell as COLUMN,ROW, such as 2,0, or type quit.
      Type a cell as COLUMN,ROW, such as 2,0, or type quit.
      Type a cell as COLUMN,ROW, such as 2,0, or type quit.
      Type a cell as COLUMN,ROW, such as 2,0, or type quit.
      The pairing held for 0 moves.

      """
  })
}
