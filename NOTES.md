# Notes

## Open questions about the spec
- **Which copies of the shape win?** The spec doesn't say. Every rotation and reflection does, unless `--turns` says otherwise. That only affects drawings: a name such as `5-in-a-row` wins in all four directions even with `--turns fixed`.
- **What is a repeating patch?** It's taken to be a rectangle of pairs that tiles an endless board, and not a board whose edges wrap around. So a pair may reach into the next copy of the patch, and a placement has to hold the pair itself, and not just a copy of each of its cells.
- **What does the defender do if a cell has no partner, or the partner is taken?** The spec doesn't say. It takes the nearest free cell, counting the moves that a chess king would need.
- **How long should a search run?** A complete one can take longer than anyone would wait. It stops after the number of mask tests that `--effort` gives, and says that the question is undecided.
- **How much memory may a search take?** Only `--effort` limits it, so a huge area can take gigabytes. A limit on memory would leave more questions undecided.
- **Should a huge shape be searched even if setting it up exceeds the effort?** It isn't. So `1000-in-a-row` and a solid block of 100x100 are undecided by default, within seconds, though `--effort 100000` finds a pairing for each.

## Rules that must always hold
1. Every winning placement contains both cells of some pair in the pairing that I'm shown.
2. No cell belongs to two pairs, even where a patch meets its copies.
3. When I take a paired cell, the defender takes its partner if that's free.
4. However I play against a pairing, I never complete the shape.
5. I'm told that there's no pairing only if there is none. A search that ran out of effort says so.
6. Failure to find a pairing is never presented as a win for the builder.

## Other rules that a user would notice
- A board, a patch or a shape can be from 1 to 32,767 cells each way. A shape needn't be connected, and `X` or `#` also draws a cell.
- A shape that doesn't fit on the board counts as defended, with no pairs.
- When the search chooses a patch itself, it tries those of up to 256 cells. `--patch` can ask for a larger one.
- An area isn't searched if building its masks would take more than its share of the effort, so a search can be undecided before the effort is used up.
- The same command always prints the same answer. Which pairing that is, and the count of mask tests, can change from one version to the next.
- A picture shows at most 50 cells each way, but the list of pairs is always complete. A label that appears once has its partner outside the picture.
- `list` needs `--board` or `--patch`. On a patch it lists one copy of each placement, and its masks have a margin on the right and below.
- In a game, the builder moves first, and a move that's refused costs no turn. A column or a row may be negative on an endless board, and has to fit in 32 bits. The picture follows a move that's outside it.
- A game on a board ends in a draw once the defender has a cell in every placement. Any game ends at `quit`, `q` or the end of the input.
