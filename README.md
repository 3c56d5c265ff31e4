# pairings

This command is for the inventor of a game in which two players take turns to claim the cells of a
grid. The *builder* tries to claim cells that form a given shape, and the *defender* tries to prevent it.
The command says whether the defender has a mechanical way to hold, and if so, prints it in a form that
anyone can check by eye.

A *placement* is one way to lay the shape on the board, and the builder wins by claiming all of its
cells. A *pairing* is a set of pairs of cells, such that no cell is in two pairs, and every placement
contains both cells of some pair. The defender then only has to answer each move by taking its partner.
The builder never gets a whole pair, and so never gets a whole placement.

## Finding a pairing
Build the program, and ask it about four cells in a row or a column, on a board of 4 by 4:

    stet build -o pairings
    ./pairings find xxxx --board 4x4

It prints:

    Found a pairing for the 4x4 board, after 1,424 mask tests.

         0   1   2   3

    0    •───•   •   •
                 │   │
    1    •───•   •   •

    2    •   •   •───•
         │   │
    3    •   •   •───•

    A line joins partners that touch, and others share a label. A period has no partner.

    It has 8 pairs:
      (0,0 1,0)  (2,0 2,1)  (3,0 3,1)  (0,1 1,1)  (0,2 0,3)  (1,2 1,3)  (2,2 3,2)
      (2,3 3,3)

    Every winning placement contains both cells of a pair, and no cell is in two pairs.

The picture has a symbol for each cell, with the columns numbered along the top and the rows down the
side. Two dots with a line between them are partners. Partners that don't touch are both drawn with the
same letters instead, and a cell with no partner is drawn as a period. The list gives the same pairs, and
writes each cell as `COLUMN,ROW`. The count of *mask tests* measures the search's work, since it keeps
each placement as a bitmask.

To check the answer, see that no cell has two partners. Then slide the shape over the picture, in each
direction, and see that it always covers a whole pair. Here the placements are the four rows and the four
columns. Each row has a line across, and each column has a line down, so the defender holds.

If there's no pairing, that doesn't mean that the builder wins. Tic-tac-toe has none, and is still a draw.

### Shapes
Draw a shape with `x` for a cell, `.` for a gap and `/` between rows, as in `xx./.xx`. Its rotations
and reflections win too, unless you pass `--turns rotations` or `--turns fixed`. A name such as
`5-in-a-row` always means a row, a column or either diagonal. If you give several shapes, the pairing
stops them all.

### Boards and patches
Without `--board`, the board is endless. A pairing for it is given as a *patch*, which is a rectangle of
pairs that repeats in every direction, like a tile. A pair may reach into the next copy of the patch. The
picture shows enough copies to hold one of every placement, so you can check it in the same way.

    ./pairings find xxxxx                      # on the endless board, with a patch that the search chooses
    ./pairings find 9-in-a-row --patch 8x8     # on the endless board, with a patch of this size
    ./pairings find xx/xx xxxxx --board 19x19  # on a finite board, against both shapes at once

### Positions
A *position* is a board that already has some *stones*, which are cells that the players have claimed.
Every command takes them along with `--board`, as in `--builder "1,1 2,0" --defender 0,0`. Repeat either
option to add more. The builder moves next. A placement that has a defender's stone no longer wins, and a
pairing uses only free cells. The picture shows the builder's stones as X, and the defender's as O.

## Playing against it
`play` prints the pairing, and then lets you try to beat it as the builder. Type a cell on each line, or
`quit`. In `./pairings play xxxxx --board 7x1`, the line `3,0` gives:

         0   1   2   3   4   5   6

    0    .   .   .   X───O   .   .

    You take 3,0, and the defender takes its partner, 4,0.
    No placement through that cell is open to you.
    It's a draw: the defender has a cell in every winning placement.

If your cell has no free partner, the defender takes the nearest free cell. A game on a finite board ends
in a draw once the defender has a cell in every placement.

You can also suggest the defender's reply, by naming it after your move. In a new game on that board, the
line `0,0 reply 3,0` gives:

    You take 0,0, and the defender takes 3,0, as you asked.

The reply can be any other free cell, unless your move has a free partner. Then it has to be that partner,
or you could take the whole pair and go on to win. So in a new game, `3,0 reply 0,0` is refused:

    The defender must answer 3,0 with its partner, 4,0.

A refused line costs no turn, and neither cell is played.

## The other commands
`./pairings list 3-in-a-row --board 3x3` prints each winning placement, as a bitmask and as its cells.

`./pairings openings 4-in-a-row --board 4x4` tries each free cell as the builder's next move, and prints
the first reply in reading order that leaves a pairing. Its `--effort` covers all the moves, and a reply
that it can't settle is passed over.

## Exit codes
| Exit code | Meaning |
|-|-|
| 0 | A pairing was found, or every opening has an answer. |
| 1 | There is no pairing, or some opening has no reply that leaves one. |
| 2 | The command line is wrong, or the moves couldn't be read. |
| 3 | The search gave up, so the question is undecided. |

If the answer can't be written, as on a full disk, exit code 0 becomes 101. The others stay as they are.

## Limits
A search that runs out of effort says "Undecided". `--effort N` allows the work of N million mask tests.
The default is 10,000, which takes about half a minute, and up to two minutes on a hard question. More
effort can take more memory. The effort pays for setting searches up, as well as for their mask tests. It
doesn't cover printing the answer, or reading the question. That tries every shape on each of the builder's
stones, and takes about a second for a thousand shapes and a few thousand stones.

These questions are hard:
- **The endless board may need a large patch.** By itself, the search only tries patches of up to 256
  cells, so try `--patch` if it's undecided. `find x.......x.......x.......x.......x` is undecided after
  40 seconds, and with `--patch 32x32` it finds a pairing at once.
- **One stone of the builder's can make a modest board hard,** if the shape's patches have no cell to
  spare. `find xx/xx --board 200x200 --builder 100,100` is undecided after 47 seconds and 1.5 GB. On
  3000x3000, such a position takes two minutes and 4.2 GB.
- **A large area that no small patch or board settles can take gigabytes.** `find xx/xx --patch 3001x3001`
  is undecided after 90 seconds and 4.4 GB.
- **A shape that has thousands of cells,** or is thousands of cells wide, can take gigabytes too.

Most questions are far quicker. The program uses one core, and these times for `find` include reading the
whole answer through a pipe:

| Question | Time | Memory |
|-|-|-|
| The 539 questions of test/survey.py, together | 0.11 s, over half of it to start the processes | 1 MB |
| `8-in-a-row --board 14x14`, which has a pairing | 0.4 ms | 1 MB |
| `xxxx./...xx`, a hexomino that has none | 2 ms | 1 MB |
| `9-in-a-row --board 3000x3000`, which prints 98 MB | 25 ms | 1 MB |
| The same with `--defender 2,2` | 0.1 s | under 20 MB |
| The same with `--builder 1500,1500`, which has no pairing | 0.2 s | under 20 MB |
| `9-in-a-row --board 32767x32767`, which prints 14 GB | 5 s | 2 MB |
| `10-in-a-row --patch 11x11`, which stays undecided | 20 s | 45 MB |

## How it searches
The search leaves out each shape that doesn't fit on the board, or that contains another
(src/needless.stet). A pairing that stops the rest stops those too.

It starts with small patches, whose pairings can be copied over a large area, and small boards, which
can rule one out. Then it tries larger ones and the area itself, in rounds of growing effort
(src/solver.stet and src/sites.stet). On each area, these methods take turns:

- If the shapes are straight runs and the board is at most 32 cells each way, its rows, columns and
  diagonals compete for the cells (src/negotiation.stet). Once they have a pairing, they try for one in which
  all partners touch.
- A complete search (src/search.stet, or src/plain_search.stet where its tables would be too large).
- A bound on how many placements the cells can serve (src/pricing.stet).
- A local search (src/repair.stet).

For a position, the small boards lie around the builder's stones, or away from the defender's
(src/window.stet). A patch loses the pairs that would use a stone, so it's turned and shifted until that
does no harm, or searched with holes for the builder's stones (src/fitting.stet).

## What's proved, and what's only tested
The compiler proves some rules for every input, by `stet prove`. Others are only tried on examples, by
`stet test --scripts`.

**Checked on every run.** A pairing is only printed or played after it passes a check that uses
neither the search nor its masks (src/defense.stet). If it's made of copies of a patch, that patch is
what's checked, along with each placement through a builder's stone. The shapes that the search left out
aren't checked, since it's proved that they're stopped too.

**Proved about shapes and pairings:**
- A drawing that's accepted gives just the cells that it shows, and a name gives the line in all four
  directions. Every turned or flipped copy that `--turns` allows wins, and no other does.
- A position has every stone that you give, and no other, or it's refused. Collecting the lists, splitting
  them into words, and reading a word as a cell are only tested.
- The check above accepts a pairing exactly when no cell belongs to two pairs, no pair uses a stone, and
  every winning placement contains both cells of some pair. For a patch, that holds across the whole
  endless board.
- Those rules still hold when a checked patch is copied over a board, a position or a larger patch.
- The list of pairs has each pair once, in the reading order of their first cells, and their count is right.
- If you're told "There's no pairing", there is none for that board, position or patch, whatever the
  shapes, the size and the effort. On the endless board, there's none for any patch up to 32,767 cells
  each way. A search that gave up says "Undecided" instead.
- A smaller board that's given as the reason lies within yours, has just the stones that are at its
  place, and has no pairing either.
- When no pairing is found, the answer ends by saying that this doesn't mean that the builder wins.

**Proved about `openings`:**
- Each reply that it finds is a free cell, and leaves a pairing. If it finds that no reply does, none does.
- A move that completes the shape never gets a reply. A move only "fills the board" if it takes the last
  free cell without completing the shape.
- The reply is the first in reading order that leaves a pairing, unless a reply to that move was passed
  over. The output doesn't say when that has happened, and it can happen at the default effort.
- It only concludes that the defender holds if every free cell has an answer. Otherwise it ends by
  saying that this doesn't mean that the builder wins.

**Proved about a game.** These rules are about a move once it has been read. Reading your line, passing
its move on, and writing a cell as `COLUMN,ROW` in a message are only tested.
- A game starts with just the position's stones. However you play on, and whatever replies you name, you
  never hold all the cells of a placement.
- You can play any free cell, and no other. If you name a reply, the move is accepted exactly when the
  reply is another free cell, and is your move's partner if that's free. Together they count as one move.
- The defender takes the partner whenever it's free. Otherwise it takes the reply that you named, or else
  the nearest free cell, if there is one. It never takes more than one cell, or one of yours.
- When you're told that the defender took a cell as you asked, it took that cell and no other.
- A refused line changes nothing in the game, including the count of moves and where the picture lies.
- A game's last line announces a draw exactly when the board is finite, and the defender has a cell in
  every placement.

The proofs are about calls that return. They don't rule out a panic, or running out of time or memory.

**Only tested:**
- A question gets settled. A search that always said "undecided" would meet every claim. The verdicts
  are compared with a plain model on areas up to 4x4, also for two shapes, each `--turns`, wide shapes
  and shapes with many steps. On larger areas the methods are compared with each other, and with known
  results for lines and polyominoes. Positions and openings are compared in the first two ways.
- A search stops at about its `--effort`, and so does `openings` as a whole. It looks between steps, so
  it can go a little over. Both are timed with thousands of shapes, and of stones.
- Adding a shape that doesn't fit on the board, or that contains another, changes nothing that `find` or
  `openings` prints for that board. `list` and a game count the placements of every shape.
- A long game takes about as long in whatever order it's played.
- The command line leads to the right question, a bad one is refused, and each verdict has its exit code.
  That includes reading the stones, and refusing a position that the builder has already won.
- `openings` prints each move's answer once, in order and in the right words, and counts them correctly.
- A smaller board's size and place are printed correctly.
- For 5- to 9-in-a-row on the square boards up to 19x19, at most 361 pairs have cells that don't touch.
  Today 169 do, and none does for 9-in-a-row on 19x19.
- The picture shows the pairing and the stones. It's compared with a plain version, and read back against
  the list.
- The list of pairs is printed just as it was made, under a heading that names the right area.
- `list` prints each placement once, with the right mask.
- A game's other messages describe the move, its reply and your best placement, and it stops at its draw.
- A refused line gets the first reason that applies, and it names the right cell.
- The picture follows the move, and not the reply.
