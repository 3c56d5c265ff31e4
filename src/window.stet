// The smaller boards that lie within a position, and where to look for one that has no pairing.
import ./denial { is_board_within }
import ./grid { Area, Cell, Side }
import ./stones { Player, Stones }

// Windows around the builder's stones are at least this part of their size apart.
const offsets_per_side = 4

// Returns the part of the area that has its top left cell at `corner`, with the stones that are
// there.
pub fn cut(area: Area, corner: Cell, width: Side, height: Side) -> Area {
  require area.kind == :board,
    0 <= corner.x <= area.width - width,
    0 <= corner.y <= area.height - height
  claim is_board_within(result, corner, :exactly(area))

  var inside = Stones.new()
  for at, stone in area.stones.all {
    invariant every player: Player, x: Int, y: Int {
      inside.has(player, x, y)
        == (0 <= x < width and 0 <= y < height and any done in area.stones.all[..at] {
          done.owner == player and done.cell.x == corner.x + x and done.cell.y == corner.y + y
        })
    }

    cell = stone.cell.minus(corner)
    if 0 <= cell.x < width and 0 <= cell.y < height { inside.place(stone.owner, cell) }
  }

  Area { kind: :board, width, height, stones: inside }
}

// Returns the corners of the windows of this size that should be the hardest to defend: one that's
// away from the defender's stones, and those around the builder's.
pub fn hardest_corners(area: Area, width: Side, height: Side) -> List<Cell> {
  var corners = Set.of([clearest_corner(area, width, height)])
  for stone in area.stones.all {
    if stone.owner != :builder { continue }
    corners.add(Cell {
      x: start_around(stone.cell.x, width, area.width),
      y: start_around(stone.cell.y, height, area.height),
    })
  }

  corners.keys()
}

// Returns where a window of this length starts, if `middle` is near its middle.
fn start_around(middle: Int, length: Side, total: Side) -> Int {
  spacing = max(1, length / offsets_per_side)
  ((middle - (length - spacing) / 2) / spacing * spacing).clamp(0, total - length)
}

// Lays windows side by side, and returns the first that has the fewest of the defender's stones.
fn clearest_corner(area: Area, width: Side, height: Side) -> Cell {
  var counts = Map<Cell, Int>()
  for stone in area.stones.all {
    if stone.owner != :defender { continue }
    counts.increment(Cell { x: stone.cell.x / width * width, y: stone.cell.y / height * height })
  }

  var best = grid.origin, fewest = Int.max_value()
  for row in 0..area.height / height {
    for column in 0..area.width / width {
      corner = Cell { x: column * width, y: row * height }
      count = counts.get(corner) else return corner
      if count < fewest { (best, fewest) = (corner, count) }
    }
  }

  best
}
