# Notes

## Open questions about the spec
- **Which copies of the shape win?** The spec doesn't say. Every rotation and reflection does, unless `--turns` says otherwise.
- **What is a repeating patch?** It's taken to be a rectangle of pairs that tiles an endless board, and not a board whose edges wrap around. So a pair may reach into the next copy of the patch, and a placement has to hold the pair itself, and not just a copy of each of its cells.
- **What does the defender do if a cell has no partner, or the partner is taken?** The spec doesn't say. It takes the nearest free cell.
- **How long should a search run?** A complete one can take longer than anyone would wait. It stops after the number of mask tests that `--effort` gives, and says that the question is undecided.

## Rules that must always hold
1. Every winning placement contains both cells of some pair in the pairing that I'm shown.
2. No cell belongs to two pairs, even where a patch meets its copies.
3. When I take a paired cell, the defender takes its partner if that's free.
4. However I play against a pairing, I never complete the shape.
5. I'm told that there's no pairing only if there is none. A search that ran out of effort says so.
6. Failure to find a pairing is never presented as a win for the builder.
