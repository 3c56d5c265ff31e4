// pairings (find | play | list) SHAPE... [--board WxH | --patch WxH]
// pairings openings SHAPE... --board WxH
//
// Reads the command line, and prints the answers.
import cli
import io
import system
import ./defense { Defense }
import ./game { Game }
import ./grid { Area, Extent, Field }
import ./openings
import ./placements { Placements }
import ./position
import ./report
import ./shape { Shape }
import ./solver { Verdict }

// Searches for pairs of cells that stop an opponent from ever building a shape.
// Draw a shape with x for a cell, a period for a gap and / between rows, as in xx./.xx.
// A name such as 5-in-a-row means a line in any direction, diagonals included.
// With neither --board nor --patch, find and play look for any patch that covers an endless board.
// A board may start with stones, from --builder and --defender. The builder moves next.
// Either option can be repeated, to add more stones.
type Command =
  | find(shapes: Drawings, SearchOptions)       // search for a pairing, and print it
  | play(shapes: Drawings, SearchOptions)       // do the same, and then try to beat the pairing
  | list(shapes: Drawings, ListOptions)         // print every winning placement as a bitmask
  | openings(shapes: Drawings, OpeningOptions)  // find a reply that leaves a pairing, for each move

type Drawings = List<Text> where it.size > 0

const million = 1_000_000

// The upper limit keeps the count of tests within an Int.
type Millions = Int where 1 <= it <= 1_000_000_000_000

data AreaOptions {
  board: Extent?,  // a finite board of this size
  patch: Extent?,  // a patch of this size, repeated over an endless board
}

data GameOptions {
  builder: List<Text>,        // the builder's stones on the board, as in "1,1 2,0"
  defender: List<Text>,       // the defender's stones on the board
  turns: shape.Turns = :all,  // which turned and flipped copies of a shape also win
}

data SearchOptions {
  area: AreaOptions,
  game: GameOptions,
  effort: Millions = 10_000,  // give up after about N million mask tests
}
  where area.board is none or area.patch is none, "give --board or --patch, but not both",
    area.suits(game), "stones need --board"

data ListOptions { area: AreaOptions, game: GameOptions }
  where (area.board is none) != (area.patch is none), "give either --board or --patch",
    area.suits(game), "stones need --board"

data OpeningOptions {
  board: Extent,  // a finite board of this size
  game: GameOptions,
  effort: Millions = 10_000,  // give up after about N million mask tests in all
}

Command is cli.Cli
AreaOptions is cli.Cli { board as "--board WxH", patch as "--patch WxH" }

GameOptions is cli.Cli {
  builder as "--builder CELLS", defender as "--defender CELLS", turns as "--turns"
}

OpeningOptions is cli.Cli { board as "--board WxH" }

table exit_code(verdict: Verdict) -> u8 {
  :defended(_)      => 0
  :no_pairing(_, _) => 1
  :undecided        => 3
}

fn GameOptions.read_shapes(self, drawings: [Text]) -> List<Shape> {
  shape.orientations(drawings.flat_map(drawing => shape.parse(drawing)), @turns)
}

fn GameOptions.has_stones(self) -> Bool {
  not (@builder.all(cells => cells.is_blank()) and @defender.all(cells => cells.is_blank()))
}

fn GameOptions.read_board(self, shapes: [Shape], extent: Extent) -> Area {
  position.read(shapes, extent, @builder, @defender)
}

fn AreaOptions.suits(self, options: GameOptions) -> Bool {
  @board is not none or not options.has_stones()
}

fn AreaOptions.read(self, shapes: [Shape], options: GameOptions) -> Field {
  if @board is some(extent) { return :exactly(options.read_board(shapes, extent)) }
  if @patch is some(extent) { :exactly(Area.of(:patch, extent)) } else { :endless }
}

fn print_lines(lines: [Text]) {
  for line in lines { Console.print(line) }
}

fn find(drawings: [Text], options: SearchOptions) -> Verdict {
  shapes = options.game.read_shapes(drawings)
  field = options.area.read(shapes, options.game)
  answer = solver.solve(shapes, field, options.effort * million)
  report.show(answer, field, bytes => Stdout.write(bytes))
  answer.verdict
}

fn play(take defense: Defense) {
  var session = Game.new(defense), input = io.stdin()
  if not session.is_over() { print_lines(["", game.invitation]) }
  while not session.is_over() {
    if Terminal.is_terminal(:input) { io.write_stdout("> ") }
    bytes = input.read_line() else break
    line = bytes.utf8_lossy()
    if line.trim().lower_ascii() is "quit" | "q" { break }
    if not line.is_blank() { print_lines(session.respond(line)) }
  }

  Console.print(session.farewell())
}

fn list(drawings: [Text], options: ListOptions) {
  shapes = options.game.read_shapes(drawings)
  :exactly(area) =
    options.area.read(shapes, options.game) else panic("ListOptions requires an area")
  winning = Placements.new(shapes, area)
  count = winning.count().with_noun("winning placement", "winning placements")
  Console.print("The {area} has {count}. The cell x,y is bit {winning.width}y + x.")
  winning.each(mask => {
    cells = winning.cells(mask).map(cell => cell.text()).join(" ")
    Console.print("0x{winning.hex(mask)}  {cells}")
  })
}

fn answer_openings(drawings: [Text], options: OpeningOptions) -> u8 {
  shapes = options.game.read_shapes(drawings)
  board = options.game.read_board(shapes, options.board)
  tally = openings.run(shapes, board, options.effort * million, (move, answer) => {
    Console.print(report.describe_opening(move, answer))
  })

  print_lines(report.summarize_openings(tally))
  if tally.without_reply > 0 { 1 } else if tally.undecided > 0 { 3 } else { 0 }
}

fn run(command: Command) -> u8 {
  match command {
    :find(drawings, options) => exit_code(find(drawings, options))
    :play(drawings, options) => {
      verdict = find(drawings, options)
      code = exit_code(verdict)
      if verdict is :defended(defense) { play(defense) }
      code
    }
    :list(drawings, options) => {
      list(drawings, options)
      0
    }
    :openings(drawings, options) => answer_openings(drawings, options)
  }
}

fn main() -> u8 {
  command = cli.read<Command>("pairings") catch e { return cli.report(e) }
  run(command) catch e {
    match e {
      shape.ShapeError(error) => io.report(2, "pairings: {system.unquoted_line(error.message)}")
      position.PositionError(error) =>
        io.report(2, "pairings: {system.unquoted_line(error.message())}")
      io.Error(error) => io.report(2, "pairings: {error}")
    }
  }
}
