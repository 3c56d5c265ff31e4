# Notes

## Open questions about the spec
None.

## Rules that must always hold
1. Every winning placement contains both cells of some pair in the pairing that I'm shown. A placement with a defender's stone doesn't win.
2. No cell belongs to two pairs, even where a patch meets its copies, and no pair uses a cell with a stone.
3. When I take a paired cell, the defender takes its partner if that's free.
4. However I play against a pairing, from an empty board or a position, I never complete the shape.
5. I'm told that there's no pairing, or that no reply leaves one, only if that's so. A search that ran out of effort says so.
6. Failure to find a pairing is never presented as a win for the builder.
7. Every reply that `openings` gives leaves a pairing, and I'm told that the defender holds only if every free cell has an answer.
8. When I'm told that the defender took a cell as I asked, it took that cell and no other.
9. A refused line changes nothing in the game.
10. Every stone that I give is in the position, or the command is refused.
11. `find` and `openings` stop at about the effort that I allow, whatever the shapes and stones.
12. Adding a shape that doesn't fit on the board changes no verdict, and no line of `openings`.

## Other rules that a user would notice
The question:
- A board, a patch or a shape can be from 1 to 32,767 cells each way.
- A shape needn't be connected, and `X` or `#` also draws a cell.
- A patch's edges don't wrap around. So a placement has to hold a pair itself, and not just a copy of each of its cells.
- A stone is two whole numbers with only a comma between them. One that's malformed, off the board or given twice is refused by name, and so is a position where the builder already holds a placement.
- An empty list of stones adds nothing, so by itself it makes no position, and doesn't need `--board`.
- If an option other than `--builder` or `--defender` is repeated, the last wins.

The search:
- The same command always prints the same answer. Which pairing that is, and the count of mask tests, can change from one version to the next.
- Only `--effort` limits a search's time and memory.
- The count of mask tests that I'm shown includes some of a search's setup, such as the complete search's tables. The rest of the setup uses up effort without being shown, so the count can be far below the effort when a search gives up.
- An area isn't searched if building its masks would take more than its share of the effort, so a search can be undecided before the effort is used up. `1000-in-a-row` and a solid block of 100x100 are undecided by default, though `--effort 100000` finds a pairing for each.
- A shape that doesn't fit on the board counts as defended, with no pairs. So does one whose placements the defender's stones all block, unless checking that would take over half of the effort.
- A shape that contains another is only left out if comparing the shapes takes at most an eighth of the effort. That eighth is on top of the search's effort.
- In `openings`, a move that completes the shape has no reply, even if the effort has run out.

The answer:
- A picture shows at most 50 cells each way, but the list of pairs is always complete. `find` draws the top left corner, and only the stones that are there.
- A label that appears once has its partner outside the picture, or under a stone.
- A smaller board that rules a position out is placed by its top left cell.
- `list` needs `--board` or `--patch`. On a patch it lists one copy of each placement, and its masks have a margin on the right and below.

A game:
- A column or a row may be negative on an endless board, and has to fit in 32 bits. The picture moves only for a move that's outside it.
- The defender's nearest free cell is measured in the moves that a chess king would need.
- In `0,0 reply 3,0`, the word may be in any mix of cases, and needs spaces or tabs on both sides. Any reply that's accepted is reported "as you asked", even if the defender would have taken that cell anyway.
- A refused line gets only the first of these reasons: it can't be read; my move is off the board or taken; the reply is off the board or taken, as my own move is; my move has a free partner, and the reply is another cell.
- A position's stones don't count as moves. If they block every placement, the game is drawn at once.
- Any game ends at `quit`, `q` or the end of the input.
