// Cells, and the sizes of the rectangles that hold them.
import ./defense { has_stone }
import ./denial { is_occupied }
import ./stones { Player, Stones }

// This keeps the number of every cell in a patch and its margin within 32 bits.
pub const max_side = 32_767

pub type Side = Int where 1 <= it <= max_side

// Columns count rightward from 0, and rows count downward from 0.
pub data Cell { x: Int, y: Int }

pub const origin = Cell { x: 0, y: 0 }

pub Cell is Shown {
  fn text(self) -> Text { "{@x},{@y}" }
}

pub inline fn Cell.plus(self, offset: Cell) -> Cell { Cell { x: @x + offset.x, y: @y + offset.y } }

pub inline fn Cell.minus(self, offset: Cell) -> Cell { Cell { x: @x - offset.x, y: @y - offset.y } }

// Counts the moves that a chess king would need.
pub fn Cell.distance_to(self, other: Cell) -> Int {
  max((@x - other.x).abs(), (@y - other.y).abs())
}

// A width and a height, written as in 8x6.
pub data Extent { width: Side, height: Side }

pub Extent is Shown {
  fn text(self) -> Text { "{@width}x{@height}" }
}

pub Extent is FromText {
  misfit = "must be WIDTHxHEIGHT, as in 8x6, with each side from 1 to 32,767"

  fn read(text: Str) -> Extent? {
    (width, height) = text.cut('x')
    Extent { width: try read_side(width), height: try read_side(try height) }
  }
}

fn read_side(digits: Str) -> Side? { Side.of(try digits.parse_digits(10)) }

// A board ends at its edges. A patch is repeated in every direction, to cover an endless board.
pub type Kind = board | patch

// A board that has stones is a position. A patch's stones are repeated along with it.
pub data Area { kind: Kind, width: Side, height: Side, stones: Stones = Stones.new() }

pub fn Area.of(kind: Kind, extent: Extent) -> Area {
  Area { kind, width: extent.width, height: extent.height }
}

pub fn Area.extent(self) -> Extent { Extent { width: @width, height: @height } }

pub Area is Shown {
  fn text(self) -> Text { "{@width}x{@height} {@kind.name}" }
}

pub fn Area.cell_count(self) -> Int { @width * @height }

pub fn Area.has(self, cell: Cell) -> Bool {
  @kind == :patch or (0 <= cell.x < @width and 0 <= cell.y < @height)
}

// Returns the player who has a stone on the cell.
pub inline fn Area.owner(self, cell: Cell) -> Player? {
  claim every player: Player {
    (result == player) == has_stone(self, player, cell.x, cell.y)
  }

  if @stones.is_empty() { return none }
  @stones.owner(if @kind == :board { cell } else { @home_of(cell) })
}

pub inline fn Area.has_free(self, cell: Cell) -> Bool { @has(cell) and @owner(cell) is none }

// Returns the cell's copy in the patch itself.
pub fn Area.home_of(self, cell: Cell) -> Cell {
  Cell { x: cell.x.floor_mod(@width), y: cell.y.floor_mod(@height) }
}

pub fn Area.is_multiple_of(self, tile: Area) -> Bool {
  @width % tile.width == 0 and @height % tile.height == 0
}

// Numbers the cells in reading order. On a patch, all of a cell's copies have the same number.
pub fn Area.index_of(self, cell: Cell) -> Int {
  cell.y.floor_mod(@height) * @width + cell.x.floor_mod(@width)
}

// Returns the numbers of the cells that have stones.
pub fn Area.occupied(self) -> List<Int> {
  require every stone in @stones.all { 0 <= stone.cell.x < @width and 0 <= stone.cell.y < @height }
  claim every index in result { is_occupied(self, index) }

  @stones.all.map(stone => @index_of(stone.cell))
}

pub fn Area.cell_at(self, index: Int) -> Cell { Cell { x: index % @width, y: index / @width } }

// Where a pairing is wanted. On the endless board, a patch of any size will do.
pub type Field = exactly(Area) | endless

pub Field is Shown {
  fn text(self) -> Text {
    if self is :exactly(area) { area.text() } else { "endless board" }
  }
}

pub fn Field.has_stones(self) -> Bool { self is :exactly(area) and not area.stones.is_empty() }

pub fn Field.has_builder_stones(self) -> Bool {
  self is :exactly(area) and area.stones.all.any(stone => stone.owner == :builder)
}

// Returns none if the field has no edges.
pub fn Field.board(self) -> Area? {
  if self is :exactly(area) and area.kind == :board { area } else { none }
}

expect Extent.read("8x6") == Extent { width: 8, height: 6 }

test "a bad size is refused" {
  expect Extent.read(each("8", "8x", "x6", "0x6", "-8x6", "8x32768", "8x6x1")) is none
}
