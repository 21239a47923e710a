test "a board is six meters long, centered on its cell and at the angle that was asked for" {
  angle = 5 * each(-17..=18)
  line = Board { column: 10, row: 3, angle }.line()
  span = line.to.minus(line.from)
  expect line.from.plus(line.to) == Vector { x: 21 * meter, y: 14 * meter }
  expect (span.length() - 6 * meter).abs() <= 1
  expect (F64(span.y).atan2(F64(span.x)) - F64(angle).to_radians()).abs() < 0.0001
}

test "a board's ends lie at its true angle, to the nearest unit" {
  plank = Board { column: 10, row: 3, angle: 5 * each(-17..=18) }
  half = plank.line().to.minus(plank.middle())
  radians = F64(plank.angle).to_radians()
  expect F64(half.x) == (30_000.0 * radians.cos()).round()
  expect F64(half.y) == (30_000.0 * radians.sin()).round()
}

test "a cell's center is in that cell" (column: Column, row: Row) {
  center = cell_center(column, row)
  expect (column_of(center), row_of(center)) == (column, row)
}
