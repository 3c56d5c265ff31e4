# pairings

Searches for pairs of cells that stop an opponent from ever building a given shape.
