// Rules for whole falls, tried on generated layouts of the game's own mountains.
import codec
import sha256
import ./believable {
  expect_believable, expect_bruises_to_add_up, expect_to_end_on_touching_the_reach, gap_at,
}
import ./board { Board }
import ./fall
import ./geometry { Vector, meter }
import ./mountain { Mountain }
import ./picture
import ./puzzles { handmade, puzzles }
import ./report
import ./snapshot { Snapshot }
import ./sweep { every_angle }
import ./wild { wild_puzzles }

type Which = Int where 0 <= it < 300

fn one_of_each_kind(which: Which) -> List<Mountain> {
  [handmade[which % handmade.size].mountain, wild_puzzles[which].mountain]
}

// A board somewhere near the orange's path, since one anywhere else would change nothing.
type Choice {
  when: u8,
  across: Int where -3 <= it <= 3,
  up: Int where -1 <= it <= 1,
  notch: Int where -17 <= it <= 18,
}

fn layout(land: Mountain, choices: [Choice]) -> List<Board> {
  var boards = List<Board>()
  for choice in choices {
    snapshots = fall.trace(land, boards).snapshots
    near = snapshots[Int(choice.when) % snapshots.size].position
    column = board.Column.of(board.column_of(near) + choice.across) else continue
    row = board.Row.of(board.row_of(near) + choice.up) else continue
    candidate = Board(column, row, 5 * choice.notch)
    if land.obstacle_to(candidate) is none { boards.push(candidate) }
  }

  boards
}

test "any layout gives a believable fall" (which: Which, choices: [Choice; 3]) {
  land = each(one_of_each_kind(which))
  expect_believable(land, layout(land, choices))
}

test "ticks lists every snapshot, in order" (which: Which, choices: [Choice; 3]) {
  land = each(one_of_each_kind(which))
  traced = fall.trace(land, layout(land, choices))
  lines = report.ticks(traced)[2..]
  expect lines.size == traced.snapshots.size
  for i, at in traced.snapshots {
    expect lines[i].words().list().join(" ")
      == "{i} {at.position.x} {at.position.y} {at.velocity.x} {at.velocity.y} {at.condition.name}"
  }
}

test "the picture marks the snapshots' cells, and no others" (which: Which, choices: [Choice; 3]) {
  land = each(one_of_each_kind(which))
  boards = layout(land, choices)
  traced = fall.trace(land, boards)
  bare = picture.draw(land, boards, none)
  drawn = picture.draw(land, boards, traced)

  // The latest snapshot in a cell is the one that shows. One in the top cell of ground shows above
  // it.
  var marks = Map<(Int, Int), u8>()
  for at in traced.snapshots.filter(at => 0 <= at.position.x < 72 * meter) {
    column = at.position.x / meter
    surface = (land.height_at(column * meter + meter / 2) - meter).ceil_div(2 * meter)
    row = at.position.y / (2 * meter)
    marks[(column, if row == surface - 1 { surface } else { row })] = "*~o"[Int(at.condition)]
  }

  for row in 0..22 {
    for column in 0..72 {
      before = bare[21 - row].get(4 + column) else ' '
      after = drawn[21 - row].get(4 + column) else ' '
      if before is ' ' | '#' | '^' | ':' and after is not 'X' | '@' {
        expect after == (marks.get((column, row)) else before)
      }
    }
  }
}

test "whatever is drawn of a fall is within a row of where it was" (
  which: Which,
  choices: [Choice; 3],
) {
  land = each(one_of_each_kind(which))
  expect_drawn_in_place(land, layout(land, choices))
}

// Few generated layouts end at a cliff, so this tries boards all over the part where they stand.
test "a fall beside a steep cliff is drawn within a row of where it was" {
  land = each(handmade).mountain
  for column in 32..56 {
    for row in 1..12 {
      for angle in [-45, 0, 45, 90] {
        piece = Board(column, row, angle)
        if land.obstacle_to(piece) is none { expect_drawn_in_place(land, [piece]) }
      }
    }
  }
}

fn expect_drawn_in_place(land: Mountain, boards: [Board]) {
  traced = fall.trace(land, boards)
  bruising = traced.hits.filter(touch => touch.bruises > 0).map(touch => touch.before)
    + traced.wedges.filter(wedge => wedge.bruises > 0).map(wedge => wedge.before)
  for i, line in picture.draw(land, boards, traced)[..22] {
    for offset, symbol in line.bytes {
      moments: List<Snapshot> = match symbol {
        '*' | '~' | 'o' => traced.snapshots
        'X' => bruising
        '@' => [traced.last]
        else => continue
      }

      expect moments.any(at => {
        at.position.x / meter == offset - 4 and (at.position.y / (2 * meter) - (21 - i)).abs() <= 1
      })
    }
  }
}

test "an orange that's wedged between a board and a cliff shows no speed" {
  boards = [Board(40, 11, 75), Board(15, 16, -45)]
  expect_believable(handmade[1].mountain, boards)
  expect fall.trace(handmade[1].mountain, boards).last.velocity == Vector { x: 0, y: 0 }
}

test "an orange in a narrow crack doesn't gather speed while it lies there" {
  expect_believable(handmade[3].mountain, [Board(40, 3, -45), Board(46, 4, 90)])
}

test "an orange that lands on an open slope as a tick ends rolls on" {
  boards = [Board(24, 15, -30), Board(45, 4, 15)]
  expect fall.trace(handmade[5].mountain, boards).ending == :caught
  expect_believable(handmade[5].mountain, boards)
}

test "an orange that grazes a cliff at 20 m/s isn't wedged on its face" {
  boards = [Board(44, 10, 75), Board(44, 10, -75)]
  expect fall.trace(handmade[1].mountain, boards).snapshots[121].velocity.y < -9000
  expect_believable(handmade[1].mountain, boards)
}

test "an orange that lies on the border of two zones, turning wet and warm by turns, stops" {
  boards = [Board(30, 11, -45), Board(18, 14, -60), Board(21, 14, 60)]
  expect_believable(handmade[4].mountain, boards)

  traced = fall.trace(handmade[4].mountain, boards)
  expect traced.ending == :stopped and traced.last.tick < 20 * 20
  expect traced.snapshots.last_items(61).any(at => at.condition != traced.last.condition)
}

test "an orange that skims the ground into a board turns back a few centimeters short of it" {
  boards = [Board(31, 11, -30), Board(29, 10, 15), Board(13, 16, 60)]
  expect_believable(handmade[4].mountain, boards)

  hits = fall.trace(handmade[4].mountain, boards).hits
  expect hits.all(touch => gap_at(touch) < 300.0)
}

test "a short, slow move after a hit is rounded away from the wall, and not to the nearest" {
  land = wild_puzzles[4].mountain
  boards = [Board(4, 20, 0), Board(4, 20, 0), Board(28, 14, 15)]
  expect_believable(land, boards)

  // It's about 7.9 across and 2.3 up, and 8 and 2 would go into a board that rises at 15 degrees.
  traced = fall.trace(land, boards)
  end = traced.snapshots[75]
  expect end.position.minus(traced.path[end.path_index - 1]) == Vector { x: 7, y: 3 }
}

// These two are exceptions to expect_believable, and so rare that generated layouts seldom meet
// them. Old falls have to stay as they are.
test "an orange that skims a corner of the ground turns back a few millimeters short of it" {
  (number, boards) = each(
    (251, [Board(11, 12, 0), Board(8, 11, -15), Board(8, 17, -75)]),
    (146, [Board(42, 8, -25), Board(38, 10, -40), Board(15, 13, -70)]),
  )

  hits = fall.trace(wild_puzzles[number - 1].mountain, boards).hits
  expect hits.any(touch => gap_at(touch) > 26.0)
  expect hits.all(touch => gap_at(touch) < 27.0)
}

// A long random search found these, at corners other than the ones in game.tests.
test "an orange that meets the very top of a corner has a believable fall" {
  (number, boards) = each(
    (219, [Board(32, 8, 60), Board(19, 11, -50), Board(17, 9, 45)]),
    (227, [Board(10, 13, -75), Board(8, 17, -15), Board(17, 12, 35)]),
    (243, [Board(6, 19, -35), Board(17, 13, 50), Board(18, 14, 80)]),
    (244, [Board(39, 6, -60), Board(8, 15, 50), Board(28, 11, 80)]),
    (249, [Board(25, 13, 30), Board(8, 17, 0), Board(7, 19, 20)]),
    (275, [Board(7, 16, -50), Board(27, 11, -50), Board(18, 16, 40)]),
    (296, [Board(5, 17, -25), Board(33, 13, -60), Board(21, 14, 80)]),
  )

  expect_believable(wild_puzzles[number - 1].mountain, boards)
}

test "a frozen orange that creeps down a gentle slope is lost after two minutes" {
  boards = each(
    [Board(2, 18, -45), Board(3, 20, -15), Board(49, 3, 30)],
    [Board(2, 16, 45), Board(6, 19, -25), Board(49, 3, -35)],
  )

  traced = fall.trace(wild_puzzles[264].mountain, boards)
  expect (traced.ending, traced.last.tick, traced.last.condition) == (:out_of_time, 2400, :frozen)
}

test "each mountain's winning fall is believable" {
  puzzle = each(puzzles)
  expect_believable(puzzle.mountain, puzzle.solution)
}

// If this fails, an old win can no longer be replayed, so mend the code and not the hash.
test "boards at multiples of 15 degrees give the falls that they always have" {
  var falls = ""
  for puzzle in handmade + [wild_puzzles[74], wild_puzzles[136], wild_puzzles[233]] {
    land = puzzle.mountain

    // Each of the hinted boards in turn is tilted every way.
    for i, hinted in puzzle.solution {
      for notch in -5..=6 {
        var boards = copy puzzle.solution
        boards[i] = Board(hinted.column, hinted.row, 15 * notch)
        if land.obstacle_to(boards[i]) is not none { continue }
        traced = fall.trace(land, boards)
        falls.add((report.story(land, boards, traced) + report.ticks(traced)).join("\n"))
      }
    }
  }

  expect codec.hex(sha256.sha256(falls))
    == "400a9ca744532c5aeee85373168097f91a0dc2ab0467cd4c489efef3534808ca"
}

// The same goes for this hash.
test "every mountain gives the falls that it always has, with no boards and with the hinted ones" {
  var falls = ""
  for puzzle in puzzles {
    land = puzzle.mountain
    for boards in [List<Board>(), puzzle.solution] {
      traced = fall.trace(land, boards)
      falls.add((report.story(land, boards, traced) + report.ticks(traced)).join("\n"))
    }
  }

  expect codec.hex(sha256.sha256(falls))
    == "2f12207d4ee2c7f8df78e6f51997ac42d553a3dc02edad5f72b5c227c1edc1fd"
}

// Few falls cut a corner of the reach where the child really stands, so this tries every column.
test "wherever the child stands, the first move that touches the reach ends the fall" (
  which: Which,
  choices: [Choice; 3],
) {
  land = each(one_of_each_kind(which))
  boards = layout(land, choices)
  for child_column in 0..72 {
    moved = Mountain { ..land, child_column }
    expect_to_end_on_touching_the_reach(moved, fall.trace(moved, boards))
  }
}

// Few generated layouts wedge the orange hard, so this makes cracks all along the ground.
test "whichever board meets the ground, the report accounts for every bruise" {
  land = each(handmade).mountain
  for column in 5..72 {
    surface = land.height_at(column * meter) / (2 * meter)
    for row in surface - 1..=surface + 1 {
      for angle in every_angle {
        piece = Board(column, row, angle)
        if land.obstacle_to(piece) is not none { continue }
        expect_bruises_to_add_up(land, [piece], fall.trace(land, [piece]))
      }
    }
  }
}
