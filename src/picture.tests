import random
import ./fixtures { board, pairing_of, patch, random_pairing }
import ./grid { Area }
import ./plain_picture

fn drawn(area: Area, pairs: [[Int; 4]], view: View) -> Text {
  pairing = pairing_of(area, pairs)
  var out = List<u8>()
  draw(pairing, view, edit out, cell => if cell == Cell { x: 4, y: 2 } { u8('X') } else { none })
  expect out.pop() == '\n'
  out.utf8_lossy()
}

fn label(number: Int) -> Text {
  var pen = Pen { out: List.filled(label_size(number), u8(' ')), at: 0, end: 0 }
  pen.put_label(number)
  pen.out.utf8_lossy()
}

test "each kind of pair is drawn, and so is a stone" {
  pairs = [[0, 0, 1, 1], [1, 0, 0, 1], [2, 0, 2, 1], [3, 0, 4, 1], [0, 2, 2, 2], [3, 2, 4, 2]]
  view = View { left: 0, top: 0, width: 5, height: 3 }
  expect drawn(Area { kind: :board, width: 5, height: 3 }, pairs, view) == """
         0   1   2   3   4

    0    •   •   •   •   .
           ╳     │     \u{2572}
    1    •   •   •   .   •

    2    a   .   a   •───X

    """
}

test "a patch repeats, and pairs that leave the view are drawn up to its edge" {
  view = View { left: -1, top: -1, width: 3, height: 2 }
  expect drawn(Area { kind: :patch, width: 2, height: 2 }, [[0, 0, 1, 0], [1, 1, 2, 1]], view)
    == """
            -1  0   1

      -1    •───•   •───

       0 ───•   •───•

      """
}

test "each copy of a distant pair has its own label" {
  view = View { left: 0, top: 0, width: 6, height: 1 }
  expect drawn(Area { kind: :patch, width: 2, height: 1 }, [[0, 0, 3, 0]], view).lines()[2]
    == "0    a   b   c   a   d   c"
}

test "labels never repeat" {
  expect [0, 23, 24, 599, 600].map(number => label(number)) == ["a", "z", "aa", "zz", "aaa"]
  expect Set.of(List.filled_by(1000, number => label(number))).size == 1000
}

fn expect_plain_picture(pairing: Pairing, view: View) {
  var out = copy "before\n".bytes
  has_stone = Set.of([Cell { x: view.left, y: view.top }, Cell { x: 2, y: 1 }])
  draw(pairing, view, edit out, cell => if has_stone.has(cell) { u8('O') } else { none })
  lines = plain_picture.draw(pairing, view, cell => if has_stone.has(cell) { "O" } else { none })
  expect out.utf8() == "before\n{lines.join("\n")}\n"
}

test "the picture is the plain one" (seed: u64, left: i32, top: i32) {
  var rng = random.new(seed)
  (width, height, reach) = (1 + rng.below(9), 1 + rng.below(9), 1 + rng.below(3))
  view = View { left, top, width: 1 + rng.below(12), height: 1 + rng.below(12) }
  tiled = random_pairing(edit rng, patch(width, height), reach)
  expect_plain_picture(tiled, view)

  corner = View { ..view, left: rng.below(3), top: rng.below(3) }
  expect_plain_picture(Pairing { ..tiled, area: board(11, 10) }, corner)
  expect_plain_picture(random_pairing(edit rng, board(width, height), reach), corner)
}

test "the largest picture, with labels of three letters, is the plain one" {
  var rng = random.new(1)
  view = View { left: -20, top: 980, width: 50, height: 50 }
  expect_plain_picture(random_pairing(edit rng, patch(7, 7), 9), view)
}
