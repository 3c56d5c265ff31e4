# Notes

## Open questions about the spec
None.

## Rules that must always hold
1. Every winning placement contains both cells of some pair in the pairing that I'm shown. A placement with a defender's stone doesn't win.
2. No cell belongs to two pairs, even where a patch meets its copies.
3. When I take a paired cell, the defender takes its partner if that's free.
4. However I play against a pairing, I never complete the shape.
5. I'm told that there's no pairing only if there is none. A search that ran out of effort says so.
6. Failure to find a pairing is never presented as a win for the builder.
7. A pairing for a position uses no cell with a stone, and however I play on from there, I never complete the shape.
8. I'm told that a position has no pairing, or that no reply leaves one, only if that's so.
9. Every reply that I'm given leaves a pairing, and I'm told that the defender holds only if every free cell has an answer.
10. When I'm told that the defender took a cell as I asked, it took that cell and no other.
11. A refused line changes nothing in the game.
12. Every stone that I give is in the position, or the command is refused.
13. `find` and `openings` stop at about the effort that I allow, whatever the shapes and stones.
14. Adding a shape that doesn't fit on the board changes no verdict, and no line of `openings`.

## Other rules that a user would notice
- A patch is a rectangle of pairs that tiles an endless board, and not a board whose edges wrap around. So a pair may reach into the next copy of the patch, and a placement has to hold the pair itself, and not just a copy of each of its cells.
- If a cell has no partner, or the partner is taken, the defender takes the reply that I name. Without one, it takes the nearest free cell, counting the moves that a chess king would need.
- Only `--effort` limits a search's time and memory. A large position that no patch or smaller board settles uses all of it, and may stay undecided.
- A board, a patch or a shape can be from 1 to 32,767 cells each way. A shape needn't be connected, and `X` or `#` also draws a cell.
- A shape that doesn't fit on the board counts as defended, with no pairs. So does one whose placements the defender's stones all block, unless checking that would take over half of the effort.
- A shape that contains another changes no answer either, unless comparing the shapes takes more than an eighth of the effort. That eighth is on top of the search's effort. `list` and a game still count every placement of every shape.
- When the search chooses a patch itself, it tries those of up to 256 cells. `--patch` can ask for a larger one.
- The effort also pays for setting searches up, which isn't part of the count of mask tests that I'm shown. So that count can be far below the effort when a search gives up.
- An area isn't searched if building its masks would take more than its share of the effort, so a search can be undecided before the effort is used up. `1000-in-a-row` and a solid block of 100x100 are undecided by default, though `--effort 100000` finds a pairing for each.
- The same command always prints the same answer. Which pairing that is, and the count of mask tests, can change from one version to the next.
- A picture shows at most 50 cells each way, but the list of pairs is always complete. A label that appears once has its partner outside the picture.
- `list` needs `--board` or `--patch`. On a patch it lists one copy of each placement, and its masks have a margin on the right and below.
- In a game, the builder moves first, and a line that's refused costs no turn. A column or a row may be negative on an endless board, and has to fit in 32 bits. The picture follows a move that's outside it, but not a reply.
- In `0,0 reply 3,0`, the word may be in any mix of cases, and needs spaces or tabs on both sides. The line counts as one move. Any reply that's accepted is reported "as you asked", even if the defender would have taken that cell anyway.
- A refused line gets only the first of these reasons: it can't be read; my move is off the board or taken; the reply is off the board or taken, as my own move is; my move has a free partner, and the reply is another cell.
- A game on a board ends in a draw once the defender has a cell in every placement. Any game ends at `quit`, `q` or the end of the input.
- Stones are separated by spaces, and each is two whole numbers with a comma between them. A cell that's malformed, off the board or given twice is refused by name, and so is a position where the builder already holds a placement.
- A player's lists of stones count as one, joined in the order given, and an empty one adds nothing. For any other repeated option, the last wins.
- Lists of stones that are all empty are no position, so the question has the usual wording, and doesn't need `--board`.
- A position's stones don't count as moves in a game.
- In `openings`, a move that completes the shape has no reply, even if it fills the board or the effort has run out. A reply that the effort couldn't settle may be passed over.
- For 5- to 9-in-a-row on the square boards up to 19x19, at most 361 pairs in all have cells that don't touch, and none does for 9-in-a-row on 19x19.
- A smaller board that rules a position out is placed by its top left cell.
- On a board of more than 50 cells each way, `find` draws only the stones in the top left corner.
- A game from a position whose placements are all blocked is drawn at once.
