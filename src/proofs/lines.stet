// Why the lines that are found hold real placements, and share at most one cell.
part of lines

spec fn is_way(dx: Int, dy: Int) -> Bool { (dx == 1 and dy == 0) or (-1 <= dx <= 1 and dy == 1) }

spec fn way_of(shape: Shape) -> (Int, Int) {
  [first, second, ..] = shape.cells else return (0, 0)
  (second.x - first.x, second.y - first.y)
}

spec fn is_run(shape: Shape) -> Bool {
  (dx, dy) = way_of(shape)
  is_way(dx, dy) and every i, cell in shape.cells {
    cell.x == shape.cells[0].x + i * dx and cell.y == shape.cells[0].y + i * dy
  }
}

spec fn way_along(line: Line, area: Area) -> (Int, Int) {
  second = line.first + line.stride
  (second % area.width - line.first % area.width, second / area.width - line.first / area.width)
}

spec fn is_on(area: Area, x: Int, y: Int) -> Bool { 0 <= x < area.width and 0 <= y < area.height }

spec fn is_clear(area: Area, x: Int, y: Int) -> Bool {
  is_on(area, x, y) and not defense.has_stone(area, :defender, x, y)
}

// The line starts at x,y, after an edge or a defender's stone, and crosses neither.
spec fn runs_from(line: Line, area: Area, x: Int, y: Int, dx: Int, dy: Int) -> Bool {
  is_way(dx, dy)
    and line.first == y * area.width + x
    and line.stride == dy * area.width + dx
    and is_on(area, x, y)
    and not is_clear(area, x - dx, y - dy)
    and is_on(area, x + (line.length - 1) * dx, y + (line.length - 1) * dy)
    and every i in 0..line.length { is_clear(area, x + i * dx, y + i * dy) }
}

spec fn is_straight(line: Line, area: Area) -> Bool {
  opaque

  (dx, dy) = way_along(line, area)
  runs_from(line, area, line.first % area.width, line.first / area.width, dx, dy)
}

// The lines all go the same way, and start at different cells before `end`.
spec fn are_parallel(lines: [Line], area: Area, dx: Int, dy: Int, run: Int, end: Int) -> Bool {
  (every j in 0..lines.size, i in 0..j { lines[i].first < lines[j].first })
    and every line in lines {
      is_straight(line, area)
        and way_along(line, area) == (dx, dy)
        and line.run == run
        and line.first < end
    }
}

spec fn is_line_for(line: Line, shape: Shape, area: Area) -> Bool {
  is_straight(line, area)
    and is_run(shape)
    and way_along(line, area) == way_of(shape)
    and line.run == shape.cells.size
}

spec fn differ(a: Line, b: Line, area: Area) -> Bool {
  a.first != b.first or way_along(a, area) != way_along(b, area)
}

// Returns the column and the row of one of the line's cells.
spec fn point_on(line: Line, area: Area, position: Int) -> (Int, Int) {
  require is_straight(line, area), 0 <= position < line.length
  claim is_clear(area, result.0, result.1),
    line.place(position) == index_at(area, result.0, result.1)

  (dx, dy) = way_along(line, area)
  (line.first % area.width + position * dx, line.first / area.width + position * dy)
}

proof fn runs_need_pairs(line: Line, shapes: [Shape], shape: Shape, area: Area) {
  require area.kind == :board, shapes.has(shape), is_line_for(line, shape, area)
  claim line.needs_pairs(shapes, area)

  _ = point_on(line, area, 1)
  _ = point_on(line, area, line.length - 1)
  prove every pairing: Pairing, start: Size {
    if defends(pairing, shapes, area) and start <= line.length - line.run {
      line.has_partners(pairing, start)
    }
  } by {
    run_has_partners(pairing, line, shapes, shape, start)
  }
}

proof fn run_has_partners(pairing: Pairing, line: Line, shapes: [Shape], shape: Shape, start: Int) {
  require pairing.area.kind == :board, defends(pairing, shapes, pairing.area), shapes.has(shape)
  require is_line_for(line, shape, pairing.area), 0 <= start <= line.length - line.run
  claim line.has_partners(pairing, start)

  area = pairing.area
  (x, y) = (
    point_on(line, area, start).0 - shape.cells[0].x,
    point_on(line, area, start).1 - shape.cells[0].y,
  )
  prove every i, cell in shape.cells { point_on(line, area, start + i) == (x + cell.x, y + cell.y) }
  (a, b) = denial.pair_in(pairing, shapes, shape, x, y)
  (i, j) = (shape.cells.find(a) else never, shape.cells.find(b) else never)
  denial.partner_at(pairing, x + a.x, y + a.y)
  prove i < j and partner_of(pairing, line.place(start + i)) == line.place(start + j)
}

proof fn lines_cross_once(one: Line, other: Line, area: Area) {
  require is_straight(one, area), is_straight(other, area), differ(one, other, area)
  claim not one.overlaps(other)

  prove every a in 0..one.length, b in 0..a, c in 0..other.length, d in 0..other.length {
    one.place(a) != other.place(c) or one.place(b) != other.place(d)
  } by {
    if one.place(a) == other.place(c) and one.place(b) == other.place(d) {
      prove point_on(one, area, a) == point_on(other, area, c)
      prove point_on(one, area, b) == point_on(other, area, d)
      prove way_along(one, area) == way_along(other, area)
      if c > a { _ = point_on(other, area, c - a - 1) }
      if a > c { _ = point_on(one, area, a - c - 1) }
    }
  }
}
