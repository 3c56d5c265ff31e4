// pairings list SHAPE...
//
// Reads the command line, and prints the answers.
import cli
import io
import system
import ./shape { Shape }

// Searches for pairs of cells that stop an opponent from ever building a shape.
type Command =
  | list(shapes: Drawings, ListOptions)  // print every winning copy of the shapes

type Drawings = List<Text> where it.size > 0

data ListOptions {
  turns: shape.Turns = :all,  // which turned and flipped copies of a shape also win
}

Command is cli.Cli
ListOptions is cli.Cli { turns as "--turns" }

fn read_shapes(drawings: [Text], turns: shape.Turns) -> List<Shape> {
  shape.orientations(drawings.flat_map(drawing => shape.parse(drawing)), turns)
}

fn main() -> u8 {
  :list(drawings, options) = cli.read<Command>("pairings") catch e { return cli.report(e) }
  shapes = read_shapes(drawings, options.turns) catch e {
    return io.report(2, "pairings: {system.unquoted_line(e.message)}")
  }

  for winning in shapes { Console.print(winning.drawing()) }
  0
}
