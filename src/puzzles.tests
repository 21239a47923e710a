test "each mountain is lost with no boards, and won by its solution but not by part of it" {
  puzzle = each(puzzles)
  expect fall.trace(puzzle.mountain, []).ending != :caught
  expect fall.trace(puzzle.mountain, puzzle.solution).ending == :caught
  for count in 1..puzzle.solution.size {
    expect fall.trace(puzzle.mountain, puzzle.solution[..count]).ending != :caught
  }
}

test "each mountain can be won without a bruise" {
  puzzle = each(puzzles)
  boards: List<Board> = if puzzle == giants_stair {
    [Board(7, 18, -45), Board(7, 18, -15), Board(39, 12, -15)]
  } else {
    puzzle.solution
  }

  traced = fall.trace(puzzle.mountain, boards)
  expect (traced.ending, traced.bruises) == (:caught, 0)
}

test "each of the six has snow at the top, forest, and desert with the child at the bottom" {
  land = each(handmade).mountain
  expect land.zone_at(land.start().x) == :snow
  expect land.ground.any(point => point.zone == :forest)
  expect land.zone_at(land.child_feet().x) == :desert
  expect land.slopes().all(slope => land.child_feet().y <= slope.to.y <= land.start().y)
}
