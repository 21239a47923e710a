import ./puzzles { handmade }
import ./samples { hillside }
import ./sweep { every_board }
import ./wild { wild_puzzles }

test "the ground's height follows its slopes and cliffs" {
  expect hillside().height_at(0) == 24 * meter
  expect hillside().height_at(4 * meter - 1) == 24 * meter
  expect hillside().height_at(4 * meter) == 20 * meter
  expect hillside().height_at(13 * meter) == 17 * meter
  expect hillside().height_at(72 * meter - 1) == 2 * meter
}

test "a zone begins at its corner" {
  expect hillside().zone_at(22 * meter - 1) == :snow
  expect hillside().zone_at(22 * meter) == :forest
  expect hillside().zone_at(34 * meter) == :desert
}

test "the child reaches two meters to each side, and three meters up" {
  feet = hillside().child_feet()
  side = each(-1, 1)
  expect feet == Vector { x: 665_000, y: 2 * meter }
  expect hillside().is_in_reach(feet.plus(Vector { x: side * 2 * meter, y: 3 * meter }))
  expect not hillside().is_in_reach(feet.plus(Vector { x: side * (2 * meter + 1), y: 0 }))
  expect not hillside().is_in_reach(feet.plus(Vector { x: 0, y: 3 * meter + 1 }))
}

test "a move that only grazes the edge of the reach comes in reach, and one a unit away doesn't" {
  side = each(-1, 1)
  (x1, y1, x2, y2) = each(
    (19_000, 31_000, 21_000, 29_000),   // Through a corner.
    (-50_000, 30_000, 50_000, 30_000),  // Along the top.
    (20_000, 50_000, 20_000, 10_000),   // Down a side.
    (20_000, 30_000, 20_000, 30_000),   // Lying still.
  )

  gap = each(0, 1)
  feet = hillside().child_feet()
  a = feet.plus(Vector { x: side * (x1 + gap), y: y1 + gap })
  b = feet.plus(Vector { x: side * (x2 + gap), y: y2 + gap })
  move = each(Segment { from: a, to: b }, Segment { from: b, to: a })
  expect hillside().comes_in_reach(move) == (gap == 0)
}

test "a board can't be wholly underground or through the picnic" {
  expect hillside().obstacle_to(Board(60, 0, 0)) == :underground
  expect hillside().obstacle_to(Board(60, 0, 45)) is none
  expect hillside().obstacle_to(Board(4, 12, 90)) == :picnic
  expect hillside().obstacle_to(Board(5, 12, 90)) is none
}

test "a buried board is refused even if its tip just touches the surface" {
  (number, column, row, angle) =
    each((2, 34, 9, 90), (3, 46, 3, 90), (0, 2, 16, 60), (0, 2, 13, 60))
  expect handmade[number].mountain.obstacle_to(Board { column, row, angle }) == :underground
}

// At a sheer cliff, height_at gives the foot, but a point on the face isn't in the air.
fn is_on_a_cliff(land: Mountain, point: Vector) -> Bool {
  land.slopes().any(slope => {
    slope.from.x == point.x == slope.to.x and point.y <= max(slope.from.y, slope.to.y)
  })
}

// Looks at a point in every 10 cm of a board, and doesn't use the test of whether segments touch.
test "a board is refused if it's well buried, and not if it shows" (which: u8, plank: Board) {
  land = handmade[Int(which) % handmade.size].mountain
  line = plank.line()
  points = List
    .filled_by(61, i => line.from.plus(line.to.minus(line.from).scaled(i, 60)))
    .filter(point => meter / 10 <= point.x < 72 * meter - meter / 10)

  is_refused = land.obstacle_to(plank) == :underground
  if points.any(
    point => point.y > land.height_at(point.x) + 10 and not is_on_a_cliff(land, point)
  ) {
    expect not is_refused
  }

  nudges = [Vector { x: -meter / 10, y: meter / 10 }, Vector { x: meter / 10, y: meter / 10 }]
  if points.size == 61
      and points.all(point => nudges.all(nudge => land.is_underground(point.plus(nudge)))) {
    expect is_refused
  }
}

// Works in floats, and shares nothing with the code that it checks.
fn is_in_the_air(land: Mountain, x: F64, y: F64) -> Bool {
  for i in 1..land.ground.size {
    (left, right) = (land.ground[i - 1], land.ground[i])
    if F64(left.column) <= x < F64(right.column) {
      part = (x - F64(left.column)) / F64(right.column - left.column)
      return y > 2.0 * (F64(left.row) + part * F64(right.row - left.row))
    }
  }

  false
}

// The ground is straight between whole meters, so a board that shows at all does so just inside one
// of its ends, or just beside a whole meter.
fn shows(land: Mountain, line: Segment) -> Bool {
  (x, y) = (F64(line.from.x) / F64(meter), F64(line.from.y) / F64(meter))
  (dx, dy) = (F64(line.to.x) / F64(meter) - x, F64(line.to.y) / F64(meter) - y)
  var parts: List<F64> = [0.0, 1.0]
  if dx != 0.0 {
    parts += List.filled_by(7, i => (x.ceil() + F64(i) - x) / dx)
  }

  parts
    .flat_map(part => [part - 1e-9, part + 1e-9])
    .any(part => 0.0 < part < 1.0 and is_in_the_air(land, x + part * dx, y + part * dy))
}

// The six, and every 25th wild mountain.
const sampled = handmade + List.filled_by(12, i => wild_puzzles[25 * i])

test "every board is refused as underground exactly if none of it shows" {
  land = each(sampled).mountain
  for plank in every_board() {
    expect (land.obstacle_to(plank) == :underground) == not shows(land, plank.line())
  }
}

test "no board that's allowed comes within a millimeter of where the orange starts" {
  land = each(sampled).mountain
  start = land.start()
  cross = [
    Segment { from: start.plus(Vector { x: -10, y: 0 }), to: start.plus(Vector { x: 10, y: 0 }) },
    Segment { from: start.plus(Vector { x: 0, y: -10 }), to: start.plus(Vector { x: 0, y: 10 }) },
  ]

  for plank in every_board() {
    if cross.any(arm => arm.touches(plank.line())) { expect land.obstacle_to(plank) is not none }
  }
}
