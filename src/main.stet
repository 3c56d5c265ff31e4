// pairings list SHAPE... [--board WxH | --patch WxH]
//
// Reads the command line, and prints the answers.
import cli
import io
import system
import ./grid { Area, Extent }
import ./placements { Placements }
import ./shape { Shape }

// Searches for pairs of cells that stop an opponent from ever building a shape.
type Command =
  | list(shapes: Drawings, ListOptions)  // print every winning placement as a bitmask

type Drawings = List<Text> where it.size > 0

data ListOptions {
  board: Extent?,             // a finite board of this size
  patch: Extent?,             // a patch of this size, repeated over an endless board
  turns: shape.Turns = :all,  // which turned and flipped copies of a shape also win
} where (board is none) != (patch is none), "give either --board or --patch"

Command is cli.Cli

ListOptions is cli.Cli {
  board as "--board WxH", patch as "--patch WxH", turns as "--turns"
}

fn read_shapes(drawings: [Text], turns: shape.Turns) -> List<Shape> {
  shape.orientations(drawings.flat_map(drawing => shape.parse(drawing)), turns)
}

fn chosen_area(board: Extent?, patch: Extent?) -> Area? {
  board.map(extent => Area.of(:board, extent)) else patch.map(extent => Area.of(:patch, extent))
}

fn list(drawings: [Text], options: ListOptions) {
  area = chosen_area(options.board, options.patch) else panic("ListOptions requires an area")
  winning = Placements.new(read_shapes(drawings, options.turns), area)
  count = winning.size().with_noun("winning placement", "winning placements")
  Console.print("The {area} has {count}. The cell x,y is bit {winning.width}y + x.")
  for index in 0..winning.size() {
    cells = winning.cells(index).map(cell => cell.text()).join(" ")
    Console.print("0x{winning.hex(index)}  {cells}")
  }
}

fn main() -> u8 {
  :list(drawings, options) = cli.read<Command>("pairings") catch e { return cli.report(e) }
  list(drawings, options) catch e {
    return io.report(2, "pairings: {system.unquoted_line(e.message)}")
  }

  0
}
