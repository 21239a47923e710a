import ./geometry { Segment, Vector, meter }

test "each mountain is lost with no boards, and won by its solution but not by part of it" {
  puzzle = each(puzzles)
  expect fall.trace(puzzle.mountain, []).ending != :caught
  expect fall.trace(puzzle.mountain, puzzle.solution).ending == :caught
  for count in 1..puzzle.solution.size {
    expect fall.trace(puzzle.mountain, puzzle.solution[..count]).ending != :caught
  }
}

test "each mountain can be won without a bruise" {
  puzzle = each(puzzles)
  boards: List<Board> = if puzzle == giants_stair {
    [plank(7, 18, -45), plank(7, 18, -15), plank(39, 12, -15)]
  } else {
    puzzle.solution
  }

  traced = fall.trace(puzzle.mountain, boards)
  expect (traced.ending, traced.bruises) == (:caught, 0)
}

test "each mountain has snow at the top, forest, and desert with the child at the bottom" {
  land = each(puzzles).mountain
  expect land.zone_at(land.start().x) == :snow
  expect land.ground.any(point => point.zone == :forest)
  expect land.zone_at(land.child_feet().x) == :desert
  expect land.slopes().all(slope => land.child_feet().y <= slope.to.y <= land.start().y)
}

// A board somewhere near the orange's path, since one anywhere else would change nothing.
type Choice {
  when: u8,
  across: Int where -3 <= it <= 3,
  up: Int where -1 <= it <= 1,
  notch: Int where -6 <= it <= 6,
}

fn layout(land: Mountain, choices: [Choice]) -> List<Board> {
  var boards = List<Board>()
  for choice in choices {
    snapshots = fall.trace(land, boards).snapshots
    near = snapshots[Int(choice.when) % snapshots.size].position
    column = board.Column.of(board.column_of(near) + choice.across) else continue
    row = board.Row.of(board.row_of(near) + choice.up) else continue
    candidate = plank(column, row, 15 * choice.notch)
    if land.obstacle_to(candidate) is none { boards.push(candidate) }
  }

  boards
}

// Works in floats, and shares nothing with the code that it checks.
fn crosses(from: Vector, to: Vector, line: Segment) -> Bool {
  (dx, dy) = (F64(to.x - from.x), F64(to.y - from.y))
  (ex, ey) = (F64(line.to.x - line.from.x), F64(line.to.y - line.from.y))
  (gx, gy) = (F64(line.from.x - from.x), F64(line.from.y - from.y))
  determinant = dx * ey - dy * ex
  determinant != 0.0
    and 0.0 <= (gx * ey - gy * ex) / determinant <= 1.0
    and 0.0 <= (gx * dy - gy * dx) / determinant <= 1.0
}

test "any layout gives a believable fall" (which: u8, choices: [Choice; 3]) {
  land = puzzles[Int(which) % puzzles.size].mountain
  boards = layout(land, choices)
  traced = fall.trace(land, boards)
  expect traced == fall.trace(land, boards.reversed())
  expect traced.ending != :out_of_time
  expect traced.bruises == traced.hits.sum(hit => hit.bruises)

  for i in 1..traced.path.size {
    expect not boards.any(piece => crosses(traced.path[i - 1], traced.path[i], piece.line()))
  }

  for snapshot in traced.snapshots {
    expect traced.path.has(snapshot.position)

    // It slips off at 2 m/s, which is enough to climb 20 cm.
    expect snapshot.position.y <= land.start().y + meter / 5
    if 0 <= snapshot.position.x < 72 * meter { expect not land.is_underground(snapshot.position) }
  }

  // It doesn't stop in midair.
  if traced.ending == :stopped {
    expect traced.hits.any(hit => hit.before.tick > traced.last.tick - 10)
  }
}
