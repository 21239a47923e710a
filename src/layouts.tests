// Rules for whole falls, tried on generated layouts of the game's own mountains.
import ./believable {
  expect_believable, expect_bruises_to_add_up, expect_to_end_on_touching_the_reach,
}
import ./board { Board }
import ./fall
import ./geometry { meter }
import ./mountain { Mountain }
import ./puzzles { handmade, puzzles }
import ./sweep { every_angle }
import ./wild { wild_puzzles }

// What a test generates: a mountain of each kind, and how to set boards on them.
pub type Recipe {
  handmade_index: Int where 0 <= it < 6,
  wild_index: Int where 0 <= it < 300,
  choices: [Choice; 3],
}

// Runs the test twice, once on each of the recipe's mountains.
pub fn Recipe.each_layout(self) -> (Mountain, List<Board>) {
  land = each(handmade[@handmade_index], wild_puzzles[@wild_index]).mountain
  (land, layout(land, @choices))
}

// A board somewhere near the orange's path, since one anywhere else would change nothing.
type Choice {
  when: u8,
  across: Int where -3 <= it <= 3,
  up: Int where -1 <= it <= 1,
  notch: Int where -17 <= it <= 18,
}

fn layout(land: Mountain, choices: [Choice]) -> List<Board> {
  var boards = List<Board>()
  for choice in choices {
    snapshots = fall.trace(land, boards).snapshots
    near = snapshots[Int(choice.when) % snapshots.size].position
    column = board.Column.of(board.column_of(near) + choice.across) else continue
    row = board.Row.of(board.row_of(near) + choice.up) else continue
    candidate = Board(column, row, 5 * choice.notch)
    if land.obstacle_to(candidate) is none { boards.push(candidate) }
  }

  boards
}

test "any layout gives a believable fall" (recipe: Recipe) {
  (land, boards) = recipe.each_layout()
  expect_believable(land, boards)
}

test "each mountain's winning fall is believable" {
  puzzle = each(puzzles)
  expect_believable(puzzle.mountain, puzzle.solution)
}

// Few falls cut a corner of the reach where the child really stands, so this tries every column.
test "wherever the child stands, the first move that touches the reach ends the fall" (
  recipe: Recipe,
) {
  (land, boards) = recipe.each_layout()
  for child_column in 0..72 {
    moved = Mountain { ..land, child_column }
    expect_to_end_on_touching_the_reach(moved, fall.trace(moved, boards))
  }
}

// Few generated layouts wedge the orange hard, so this makes cracks all along the ground.
test "whichever board meets the ground, the report accounts for every bruise" {
  land = each(handmade).mountain
  for column in 5..72 {
    surface = land.height_at(column * meter) / (2 * meter)
    for row in surface - 1..=surface + 1 {
      for angle in every_angle {
        piece = Board(column, row, angle)
        if land.obstacle_to(piece) is not none { continue }
        expect_bruises_to_add_up(land, [piece], fall.trace(land, [piece]))
      }
    }
  }
}
