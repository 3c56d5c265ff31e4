// The stones that the players have placed.
import ./grid { Cell }

pub table Player | letter: u8 {
  builder        | 'X'
  defender       | 'O'
}

pub data Stone { cell: Cell, owner: Player }

pub type Stones { pub readonly all: List<Stone> }
  claim are_in_order(@all)

// They're in reading order, and no cell has two.
spec fn are_in_order(all: [Stone]) -> Bool {
  opaque

  every j in 0..all.size, i in 0..j {
    (all[i].cell.y, all[i].cell.x) < (all[j].cell.y, all[j].cell.x)
  }
}

pub spec fn Stones.has(self, owner: Player, x: Int, y: Int) -> Bool {
  opaque

  claim if result { not @all.is_empty() }

  any stone in @all {
    stone.owner == owner and stone.cell.x == x and stone.cell.y == y
  }
}

pub spec fn Stones.stone_at(self, owner: Player, x: Int, y: Int) -> Stone {
  require @has(owner, x, y)
  claim @all.has(result), result.owner == owner, result.cell.x == x, result.cell.y == y

  @all.first_where(stone => stone.owner == owner and stone.cell.x == x and stone.cell.y == y)
    else never
}

pub proof fn one_owner(placed: Stones, x: Int, y: Int) {
  claim not (placed.has(:builder, x, y) and placed.has(:defender, x, y))
}

pub fn Stones.new() -> Stones {
  claim result.all.is_empty()

  Stones { all: [] }
}

pub inline fn Stones.is_empty(self) -> Bool { @all.is_empty() }

// Says how much longer it takes to look a cell up among these stones than among a few, in mask
// tests.
pub fn Stones.lookup_tests(self) -> Int { 64 - u64(@all.size / 4).leading_zeros() }

fn Stones.count_before(self, cell: Cell) -> Size {
  claim result <= @all.size
  claim every i, stone in @all {
    (i < result) == ((stone.cell.y, stone.cell.x) < (cell.y, cell.x))
  }

  @all.partition_point(stone => (stone.cell.y, stone.cell.x) < (cell.y, cell.x))
}

pub fn Stones.owner(self, cell: Cell) -> Player? {
  claim every player: Player { (result == player) == @has(player, cell.x, cell.y) }

  stone = try @all.get(@count_before(cell))
  if stone.cell == cell { stone.owner } else { none }
}

// For a caller that tries every shape on each of these. A set is quicker to look in than the list.
pub fn Stones.builder_cells(self) -> Set<Cell> {
  claim every cell: Cell { result.has(cell) == @has(:builder, cell.x, cell.y) }

  var held = Set<Cell>()
  for stone in @all {
    if stone.owner == :builder { held.add(stone.cell) }
  }

  held
}

pub fn Stones.place(edit self, owner: Player, cell: Cell) {
  require @owner(cell) is none
  claim every player: Player, x: Int, y: Int {
    @has(player, x, y)
      == ((old self).has(player, x, y) or (player == owner and x == cell.x and y == cell.y))
  }

  @all.insert(@count_before(cell), Stone { cell, owner })
}
