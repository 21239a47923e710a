import ./samples { hillside }

test "the ground's height follows its slopes and cliffs" {
  expect hillside().height_at(0) == 24 * meter
  expect hillside().height_at(4 * meter - 1) == 24 * meter
  expect hillside().height_at(4 * meter) == 20 * meter
  expect hillside().height_at(13 * meter) == 17 * meter
  expect hillside().height_at(72 * meter - 1) == 2 * meter
}

test "a zone begins at its corner" {
  expect hillside().zone_at(22 * meter - 1) == :snow
  expect hillside().zone_at(22 * meter) == :forest
  expect hillside().zone_at(34 * meter) == :desert
}

test "the child reaches two meters to each side, and three meters up" {
  feet = hillside().child_feet()
  side = each(-1, 1)
  expect feet == Vector { x: 665_000, y: 2 * meter }
  expect hillside().is_in_reach(feet.plus(Vector { x: side * 2 * meter, y: 3 * meter }))
  expect not hillside().is_in_reach(feet.plus(Vector { x: side * (2 * meter + 1), y: 0 }))
  expect not hillside().is_in_reach(feet.plus(Vector { x: 0, y: 3 * meter + 1 }))
}

test "a board can't be wholly underground or through the picnic" {
  expect hillside().obstacle_to(Board { column: 60, row: 0, angle: 0 }) == :underground
  expect hillside().obstacle_to(Board { column: 60, row: 0, angle: 45 }) is none
  expect hillside().obstacle_to(Board { column: 4, row: 12, angle: 90 }) == :picnic
  expect hillside().obstacle_to(Board { column: 5, row: 12, angle: 90 }) is none
}
