import ./defense { Pairing }
import ./fixtures { board, shapes_of }

test "a move is two numbers" {
  expect parse_move(each("3,-4", "3 -4", " 3 , -4 ")) == Cell { x: 3, y: -4 }
  expect parse_move(each("3", "3,4,5", "a,1", "1.5,2", "0,2147483648")) is none
}

test "a reply follows its word, in any case, and each cell is written as a move is" {
  line = each("3,-4", "3 -4", " 3 , -4 ")
    + each(" reply ", " REPLY ", "\tRePly  ")
    + each("-1,2", "-1 2", " -1 , 2 ")
  expect parse_turn(line) == Turn { move: Cell { x: 3, y: -4 }, asked: Cell { x: -1, y: 2 } }
}

test "the word needs a space and one whole cell on each side" {
  expect parse_turn(
    each(
      "0,0reply 3,0",
      "0,0 reply3,0",
      "0,0,reply 3,0",
      "0,0 reply,3,0",
      "0,0 replying 3,0",
      "0,0 reply reply 3,0",
      "0 reply 0 3,0",
      "0,0 reply 3,0,1",
      "0,0 reply 3,0 reply",
      "0,0 reply 0,2147483648",
      "0,0 reply quit",
      "reply",
    )
  ) is none
}

test "each kind of reply is described, and a draw only once every placement is blocked" {
  var pairing = Pairing.new(board(7, 1))
  pairing.join(Cell { x: 1, y: 0 }, Cell { x: 3, y: 0 })
  pairing.join(Cell { x: 4, y: 0 }, Cell { x: 5, y: 0 })
  var game = Game.new(Defense.check(shapes_of("xxxx"), pairing) else panic("it isn't a defense"))

  expect game.respond("0,0").last_items(2) == [
    "You take 0,0, which has no partner. The defender takes 1,0.",
    "No placement through that cell is open to you.",
  ]
  expect game.respond("3,0").last_items(2) == [
    "You take 3,0. The defender already has its partner, and takes 2,0.",
    "Your best placement through that cell needs 3 more cells.",
  ]
  expect not game.is_over() and game.farewell() == "The pairing held for 2 moves."

  expect game.respond("5,0").has("You take 5,0, and the defender takes its partner, 4,0.")
  expect game.is_over() and game.farewell() == draw
  expect game.respond("6,0").has("You take 6,0, which fills the board.")
}
