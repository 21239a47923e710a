test "the sweep leaves out no board" (plank: Board) { expect every_board().has(plank) }

test "the sweep has each cell of the grid at all 36 angles" {
  expect Set.of(every_board()).size == board.columns * board.rows * 36
}
