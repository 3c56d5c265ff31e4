import server/scenarios { CommandResult, run_command }
import /src/main { no_win, with_tool }

test "openings needs a board, and takes --turns" with scenarios {
  with_tool(() => {
    expect run_command("openings xx").exit_code == 2
    expect run_command("openings xx --patch 2x2").exit_code == 2
    expect run_command("openings xx --board 2x2").exit_code == 1
    expect run_command("openings xx --board 2x2 --turns fixed").exit_code == 0
  })
}

test "4-in-a-row on 4x4 has no pairing, but a reply to every move leaves one" with scenarios {
  with_tool(() => {
    expect run_command("openings 4-in-a-row --board 4x4") == CommandResult {
      stdout: """
        0,0: reply 3,0
        1,0: reply 0,0
        2,0: reply 0,0
        3,0: reply 0,0
        0,1: reply 0,0
        1,1: reply 0,0
        2,1: reply 0,0
        3,1: reply 0,0
        0,2: reply 0,0
        1,2: reply 0,0
        2,2: reply 0,0
        3,2: reply 0,0
        0,3: reply 0,0
        1,3: reply 0,0
        2,3: reply 0,0
        3,3: reply 0,0
        Every move has an answer, so the defender holds.

        """,
    }
  })
}

test "openings counts the moves that have no reply" with scenarios {
  with_tool(() => {
    expect run_command("openings 3-in-a-row --board 3x3 --builder 0,0 --defender 1,1")
      == CommandResult {
        exit_code: 1,
        stdout: """
          1,0: reply 2,0
          2,0: no reply leaves a pairing
          0,1: reply 0,2
          2,1: reply 2,0
          0,2: no reply leaves a pairing
          1,2: reply 0,2
          2,2: no reply leaves a pairing
          Moves without an answer: 3 of 7.
          That doesn't mean that the builder wins. The defender may have another way to hold.

          """,
      }
  })
}

test "a reply is the first in reading order that leaves a pairing" with scenarios {
  with_tool(() => {
    expect run_command("openings xx --board 5x1 --defender 1,0") == CommandResult {
      exit_code: 1,
      stdout: """
        0,0: reply 2,0
        2,0: reply 3,0
        3,0: no reply leaves a pairing
        4,0: reply 3,0
        Moves without an answer: 1 of 4.
        That doesn't mean that the builder wins. The defender may have another way to hold.

        """,
    }
  })
}

test "a shape that doesn't fit, or that contains another, leaves every move its first reply"
    with scenarios {
  var expected = "0,0: reply 1,0\n"
  for index in 1..13 * 13 { expected.add("{index % 13},{index / 13}: reply 0,0\n") }
  with_tool(() => {
    expect run_command("openings 8-in-a-row {each(15, 9)}-in-a-row --board 13x13")
      == CommandResult { stdout: "{expected}Every move has an answer, so the defender holds.\n" }
  })
}

test "a move that fills the board is answered" with scenarios {
  with_tool(() => {
    expect run_command("openings xxx --board 3x1 --builder 0,0 --defender 1,0") == CommandResult {
      stdout: """
        2,0: fills the board
        Every move has an answer, so the defender holds.

        """,
    }
  })
}

test "a move that completes the shape has no reply, even if it fills the board" with scenarios {
  with_tool(() => {
    expect run_command("openings xxx --board 3x1 --builder '0,0 1,0'") == CommandResult {
      exit_code: 1,
      stdout: """
        2,0: no reply leaves a pairing
        Moves without an answer: 1 of 1.
        That doesn't mean that the builder wins. The defender may have another way to hold.

        """,
    }
  })
}

test "the defender holds a full board" with scenarios {
  with_tool(() => {
    expect run_command("openings xx --board 2x1 --builder 0,0 --defender 1,0")
      == CommandResult { stdout: "Every move has an answer, so the defender holds.\n" }
  })
}

test "with little effort, some moves get a reply and others stay undecided" with scenarios {
  with_tool(() => {
    expect run_command("openings 5-in-a-row --board 6x5 --effort 1") == CommandResult {
      exit_code: 3,
      stdout: """
        0,0: reply 1,0
        1,0: undecided
        2,0: reply 1,0
        3,0: undecided
        4,0: reply 1,0
        5,0: reply 1,0
        0,1: reply 1,0
        1,1: undecided
        2,1: reply 1,0
        3,1: undecided
        4,1: undecided
        5,1: undecided
        0,2: undecided
        1,2: undecided
        2,2: undecided
        3,2: reply 3,0
        4,2: reply 1,0
        5,2: undecided
        0,3: reply 1,0
        1,3: reply 4,0
        2,3: undecided
        3,3: reply 1,0
        4,3: reply 1,0
        5,3: reply 1,0
        0,4: reply 1,0
        1,4: reply 1,0
        2,4: reply 1,0
        3,4: reply 1,0
        4,4: reply 1,0
        5,4: reply 1,0
        Moves without an answer: 11 of 30.
        That doesn't mean that the builder wins. The defender may have another way to hold.

        """,
    }
  })
}

test "undecided moves have no answer, and exit with 3 unless some move has no reply"
    with scenarios {
  with_tool(() => {
    question = "openings xxxx./...xx --board 9x9 --effort 1"
    open = run_command(question)
    expect open.exit_code == 3 and open.stdout.starts_with("0,0: undecided\n")
    expect open.stdout.ends_with("Moves without an answer: 81 of 81.\n{no_win}")

    threatened = run_command("{question} --builder '4,7 5,7 6,7 7,7 7,8'")
    expect threatened.exit_code == 1 and threatened.stdout.contains(": undecided\n")
    expect threatened.stdout.contains("8,8: no reply leaves a pairing\n")
  })
}
