# pairings

One player tries to claim cells that form a shape, and the other tries to prevent it. This command
searches for a *pairing*: disjoint pairs of cells, such that every winning placement contains a whole
pair. The defender then only has to answer each move by taking its partner.

    stet build -o pairings

    ./pairings find xxxxx                      # on an endless board, with a patch of any size
    ./pairings find 9-in-a-row --patch 8x8     # with this patch, repeated in every direction
    ./pairings find xx/xx xxxxx --board 19x19  # on a finite board, against both shapes at once
    ./pairings play 5-in-a-row --board 5x5     # prints the pairing, and lets you try to beat it
    ./pairings list 3-in-a-row --board 3x3     # prints each winning placement as a bitmask

The first of those stops five cells in a row or a column. Its picture begins like this, and is followed by a
list of the pairs:

         0   1   2   3   4   5   6   7
                 │   │           │   │
    0    •───•   •   •   •───•   •   •

    1    •   •   •───•   •   •   •───•
         │   │           │   │
    2    •   •   •───•   •   •   •───•

    3    •───•   •   •   •───•   •   •

Draw a shape with `x` for a cell, `.` for a gap and `/` between rows, as in `xx./.xx`. A name such as
`5-in-a-row` includes the diagonals. Rotations and reflections win too, unless you pass
`--turns rotations` or `--turns fixed`. A cell is written `COLUMN,ROW`, counting from 0. In a game,
type one on each line, or `quit`.

| Exit code | Meaning |
|-|-|
| 0 | A pairing was found |
| 1 | There is no pairing. The defender may still have another way to hold, as in tic-tac-toe |
| 2 | The command line is wrong, or the moves couldn't be read |
| 3 | Undecided. `--effort N` allows N million mask tests. The default is 10,000, or about half a minute |

## How it searches
It starts with small patches, whose pairings can be copied over a large area, and small boards, which
can rule one out. Then it tries larger ones and the area itself, in rounds of growing effort
(src/solver.stet). On each area, these methods take turns:

- If the shapes are straight runs and the board is at most 32 cells each way, its rows, columns and
  diagonals compete for the cells (src/negotiation.stet).
- A complete search (src/search.stet, or src/plain_search.stet where its tables would be too large).
- A bound on how many placements the cells can serve (src/pricing.stet).
- A local search (src/repair.stet).

It uses one core. These times include reading the whole answer through a pipe:

| Question | Time | Memory |
|-|-|-|
| The 539 questions of test/survey.py, together | 0.11 s, over half of it to start the processes | 1 MB |
| `8-in-a-row --board 14x14`, which has a pairing | 0.4 ms | 1 MB |
| `xxxx./...xx`, a hexomino that has none | 2 ms | 1 MB |
| `9-in-a-row --board 3000x3000`, which prints 98 MB | 25 ms | 1 MB |
| `9-in-a-row --board 32767x32767`, which prints 14 GB | 5 s | 2 MB |
| `10-in-a-row --patch 11x11`, which stays undecided | 20 s | 45 MB |

A shape that has thousands of cells, or is thousands of cells wide, can take gigabytes.

## What's proved, and what isn't
**Checked on every run.** A pairing is only printed or played after it passes a check that uses
neither the search nor its masks (src/defense.stet). If it's made of copies of a patch, that patch is
what's checked.

**Proved:**
- That check accepts a pairing exactly when no cell belongs to two pairs and every placement contains
  both cells of some pair. For a patch, that holds across the whole endless board.
- Both rules still hold when a checked patch is copied over a board or a larger patch.
- In a game, any free cell can be played, and no other can. The defender takes the partner whenever
  it's free, and never takes more than one cell or a cell of the builder's.
- However the builder plays, it never holds all the cells of a placement.
- When no pairing is found, the two-line summary ends by saying that this doesn't mean that the
  builder wins.

**Only tested:**
- "There's no pairing" is right. The searches are compared with a plain model on small areas, with each
  other on larger ones, and with known results for lines and polyominoes.
- A shape is read and turned correctly. The proofs start from the list of turned shapes.
- The picture, the list of pairs, the listed masks and the game's messages match what's behind them.
  The first two are compared with plain versions, on generated pairings.
