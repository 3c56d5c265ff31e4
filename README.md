# pairings

One player tries to claim cells that form a shape, and the other tries to prevent it. This command
searches for a *pairing*: disjoint pairs of cells, such that every winning placement contains a whole
pair. The defender then only has to answer each move by taking its partner.

    stet build -o pairings

    ./pairings find xxxxx                      # on an endless board, with a patch of any size
    ./pairings find 9-in-a-row --patch 8x8     # with this patch, repeated in every direction
    ./pairings find xx/xx xxxxx --board 19x19  # on a finite board, against both shapes at once
    ./pairings play 5-in-a-row --board 5x5     # prints the pairing, and lets you try to beat it
    ./pairings list 3-in-a-row --board 3x3     # prints each winning placement as a bitmask

The first of those stops five cells in a row or a column. Its picture begins like this, and is followed by a
list of the pairs:

         0   1   2   3   4   5   6   7
                 │   │           │   │
    0    •───•   •   •   •───•   •   •

    1    •   •   •───•   •   •   •───•
         │   │           │   │
    2    •   •   •───•   •   •   •───•

    3    •───•   •   •   •───•   •   •

Draw a shape with `x` for a cell, `.` for a gap and `/` between rows, as in `xx./.xx`. A name such as
`5-in-a-row` includes the diagonals. Rotations and reflections win too, unless you pass
`--turns rotations` or `--turns fixed`. A cell is written `COLUMN,ROW`, counting from 0. In a game,
type one on each line, or `quit`.

| Exit code | Meaning |
|-|-|
| 0 | A pairing was found |
| 1 | There is no pairing. The defender may still have another way to hold, as in tic-tac-toe |
| 2 | The command line is wrong, or the moves couldn't be read |
| 3 | Undecided. `--effort N` allows N million mask tests. The default is 10,000, or up to half a minute |

## How it searches
Three methods take turns: a complete search (src/search.stet), a bound on how many placements the
cells can serve (src/pricing.stet) and a local search (src/repair.stet). They also try small patches,
whose pairings can be copied over a large area, and small boards, which can rule one out
(src/solver.stet). Each example above takes under a second, and so does ruling out any pairing for the
hexomino `xxxx./...xx`. Some questions stay open, such as `8-in-a-row --board 14x14`. The largest
board, 32767x32767, takes a minute and 4 GB to check and print.

## What's proved, and what isn't
**Checked on every run.** A pairing is only printed or played after it passes a check that uses
neither the search nor its masks (src/defense.stet).

**Proved:**
- That check accepts a pairing exactly when no cell belongs to two pairs and every placement contains
  both cells of some pair. For a patch, that holds across the whole endless board.
- In a game, any free cell can be played, and no other can. The defender takes the partner whenever
  it's free, and never takes more than one cell or a cell of the builder's.
- However the builder plays, it never holds all the cells of a placement.
- When no pairing is found, the two-line summary ends by saying that this doesn't mean that the
  builder wins.

**Only tested:**
- "There's no pairing" is right. The searches are compared with a plain model on small areas, with each
  other on larger ones, and with known results for lines and polyominoes.
- A shape is read and turned correctly. The proofs start from the list of turned shapes.
- The picture, the list of pairs, the listed masks and the game's messages match what's behind them.
