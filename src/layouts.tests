// Rules for whole falls, tried on generated layouts of the game's own mountains.
import ./believable {
  expect_believable, expect_bruises_to_add_up, expect_to_end_on_touching_the_reach,
}
import ./board { Board }
import ./fall
import ./geometry { meter }
import ./mountain { Mountain }
import ./picture
import ./puzzles { handmade, puzzles }
import ./report
import ./snapshot { Snapshot }
import ./sweep { every_angle }
import ./wild { wild_puzzles }

type Which = Int where 0 <= it < 300

fn one_of_each_kind(which: Which) -> List<Mountain> {
  [handmade[which % handmade.size].mountain, wild_puzzles[which].mountain]
}

// A board somewhere near the orange's path, since one anywhere else would change nothing.
type Choice {
  when: u8,
  across: Int where -3 <= it <= 3,
  up: Int where -1 <= it <= 1,
  notch: Int where -17 <= it <= 18,
}

fn layout(land: Mountain, choices: [Choice]) -> List<Board> {
  var boards = List<Board>()
  for choice in choices {
    snapshots = fall.trace(land, boards).snapshots
    near = snapshots[Int(choice.when) % snapshots.size].position
    column = board.Column.of(board.column_of(near) + choice.across) else continue
    row = board.Row.of(board.row_of(near) + choice.up) else continue
    candidate = Board(column, row, 5 * choice.notch)
    if land.obstacle_to(candidate) is none { boards.push(candidate) }
  }

  boards
}

test "any layout gives a believable fall" (which: Which, choices: [Choice; 3]) {
  land = each(one_of_each_kind(which))
  expect_believable(land, layout(land, choices))
}

test "ticks lists every snapshot, in order" (which: Which, choices: [Choice; 3]) {
  land = each(one_of_each_kind(which))
  traced = fall.trace(land, layout(land, choices))
  lines = report.ticks(traced)[2..]
  expect lines.size == traced.snapshots.size
  for i, at in traced.snapshots {
    expect lines[i].words().list().join(" ")
      == "{i} {at.position.x} {at.position.y} {at.velocity.x} {at.velocity.y} {at.condition.name}"
  }
}

test "the picture marks the snapshots' cells, and no others" (which: Which, choices: [Choice; 3]) {
  land = each(one_of_each_kind(which))
  boards = layout(land, choices)
  traced = fall.trace(land, boards)
  bare = picture.draw(land, boards, none)
  drawn = picture.draw(land, boards, traced)

  // The latest snapshot in a cell is the one that shows. One in the top cell of ground shows above
  // it.
  var marks = Map<(Int, Int), u8>()
  for at in traced.snapshots.filter(at => 0 <= at.position.x < 72 * meter) {
    column = at.position.x / meter
    surface = (land.height_at(column * meter + meter / 2) - meter).ceil_div(2 * meter)
    row = at.position.y / (2 * meter)
    marks[(column, if row == surface - 1 { surface } else { row })] = "*~o"[Int(at.condition)]
  }

  for row in 0..22 {
    for column in 0..72 {
      before = bare[21 - row].get(4 + column) else ' '
      after = drawn[21 - row].get(4 + column) else ' '
      if before is ' ' | '#' | '^' | ':' and after is not 'X' | '@' {
        expect after == (marks.get((column, row)) else before)
      }
    }
  }
}

test "whatever is drawn of a fall is within a row of where it was" (
  which: Which,
  choices: [Choice; 3],
) {
  land = each(one_of_each_kind(which))
  expect_drawn_in_place(land, layout(land, choices))
}

// Few generated layouts end at a cliff, so this tries boards all over the part where they stand.
test "a fall beside a steep cliff is drawn within a row of where it was" {
  land = each(handmade).mountain
  for column in 32..56 {
    for row in 1..12 {
      for angle in [-45, 0, 45, 90] {
        piece = Board(column, row, angle)
        if land.obstacle_to(piece) is none { expect_drawn_in_place(land, [piece]) }
      }
    }
  }
}

fn expect_drawn_in_place(land: Mountain, boards: [Board]) {
  traced = fall.trace(land, boards)
  bruising = traced.hits.filter(touch => touch.bruises > 0).map(touch => touch.before)
    + traced.wedges.filter(wedge => wedge.bruises > 0).map(wedge => wedge.before)
  for i, line in picture.draw(land, boards, traced)[..22] {
    for offset, symbol in line.bytes {
      moments: List<Snapshot> = match symbol {
        '*' | '~' | 'o' => traced.snapshots
        'X' => bruising
        '@' => [traced.last]
        else => continue
      }

      expect moments.any(at => {
        at.position.x / meter == offset - 4 and (at.position.y / (2 * meter) - (21 - i)).abs() <= 1
      })
    }
  }
}

test "each mountain's winning fall is believable" {
  puzzle = each(puzzles)
  expect_believable(puzzle.mountain, puzzle.solution)
}

// Few falls cut a corner of the reach where the child really stands, so this tries every column.
test "wherever the child stands, the first move that touches the reach ends the fall" (
  which: Which,
  choices: [Choice; 3],
) {
  land = each(one_of_each_kind(which))
  boards = layout(land, choices)
  for child_column in 0..72 {
    moved = Mountain { ..land, child_column }
    expect_to_end_on_touching_the_reach(moved, fall.trace(moved, boards))
  }
}

// Few generated layouts wedge the orange hard, so this makes cracks all along the ground.
test "whichever board meets the ground, the report accounts for every bruise" {
  land = each(handmade).mountain
  for column in 5..72 {
    surface = land.height_at(column * meter) / (2 * meter)
    for row in surface - 1..=surface + 1 {
      for angle in every_angle {
        piece = Board(column, row, angle)
        if land.obstacle_to(piece) is not none { continue }
        expect_bruises_to_add_up(land, [piece], fall.trace(land, [piece]))
      }
    }
  }
}
