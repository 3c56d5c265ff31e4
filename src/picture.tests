import ./grid { Area }

// Each pair is written as [x, y, x, y].
fn drawn(area: Area, pairs: [[Int; 4]], view: View) -> Text {
  var pairing = Pairing.new(area)
  for [x1, y1, x2, y2] in pairs { pairing.join(Cell { x: x1, y: y1 }, Cell { x: x2, y: y2 }) }
  draw(pairing, view, cell => if cell == Cell { x: 4, y: 2 } { "X" } else { none }).join("\n")
}

test "each kind of pair is drawn, and so is a stone" {
  pairs = [[0, 0, 1, 1], [1, 0, 0, 1], [2, 0, 2, 1], [3, 0, 4, 1], [0, 2, 2, 2], [3, 2, 4, 2]]
  view = View { left: 0, top: 0, width: 5, height: 3 }
  expect drawn(Area { kind: :board, width: 5, height: 3 }, pairs, view) == """
         0   1   2   3   4

    0    •   •   •   •   .
           ╳     │     \u{2572}
    1    •   •   •   .   •

    2    a   .   a   •───X

    """
}

test "a patch repeats, and pairs that leave the view are drawn up to its edge" {
  view = View { left: -1, top: -1, width: 3, height: 2 }
  expect drawn(Area { kind: :patch, width: 2, height: 2 }, [[0, 0, 1, 0], [1, 1, 2, 1]], view)
    == """
            -1  0   1

      -1    •───•   •───

       0 ───•   •───•

      """
}

test "each copy of a distant pair has its own label" {
  view = View { left: 0, top: 0, width: 6, height: 1 }
  expect drawn(Area { kind: :patch, width: 2, height: 1 }, [[0, 0, 3, 0]], view).lines()[2]
    == "0    a   b   c   a   d   c"
}

test "labels never repeat" {
  expect [0, 23, 24, 599, 600].map(number => label(number)) == ["a", "z", "aa", "zz", "aaa"]
  expect Set.of(List.filled_by(1000, number => label(number))).size == 1000
}
