// Looks for a layout that makes a sketch a fair puzzle.
import random { Rng }
import /src/board { Board, columns, rows }
import /src/condition { Condition, ticks_per_second }
import /src/fall { Fall }
import /src/geometry { Segment, meter }
import /src/mountain { Mountain }

// How many unfinished layouts are given another board, in each round.
const beam_width = 8

// A longer win is mostly spent creeping, and is dull to read.
const longest_win = 25 * ticks_per_second

// The search isn't complete, so none doesn't mean that there's no such layout.
pub fn solve(edit rng: Rng, land: Mountain) -> List<Board>? {
  if wins(land, []) { return none }

  legal = legal_boards(land)
  var layouts = with_another_board(land, legal, [])
  if land.max_boards > 1 and layouts.any(boards => wins(land, boards)) { return none }

  for _ in 1..land.max_boards {
    promising = rng.sample(layouts.filter(boards => makes_headway(land, boards)), beam_width)
    layouts = promising.flat_map(boards => with_another_board(land, legal, boards))
  }

  rng.shuffle(edit layouts)
  solution = try layouts.first_where(boards => is_worth_hinting(land, boards))

  // The path turns just short of each hit, so a board that it misses by a hair can still matter.
  if land.max_boards > 1 and legal.any(plank => wins(land, [plank])) { return none }
  solution
}

fn wins(land: Mountain, boards: [Board]) -> Bool { fall.trace(land, boards).ending == :caught }

// The table was found in steps of 15 degrees, and finer ones would find other mountains.
fn legal_boards(land: Mountain) -> List<Board> {
  var boards = List<Board>()
  for column in 0..columns {
    for row in 0..rows {
      for notch in -5..=6 { boards.push(Board { column, row, angle: 15 * notch }) }
    }
  }

  boards.filter(plank => land.obstacle_to(plank) is none)
}

// Adds each board that's in the orange's way after it has met the others, and not before.
fn with_another_board(land: Mountain, legal: [Board], boards: [Board]) -> List<List<Board>> {
  traced = fall.trace(land, boards)
  path = traced.path
  moves = List.filled_by(path.size - 1, i => Segment { from: path[i], to: path[i + 1] })
  meeting =
    traced.hits.first_where(hit => hit.wall.surface is :board(plank) and plank == boards.last())
  settled = meeting?.before.path_index else 0
  legal
    .filter(plank => {
      line = plank.line()
      moves.find_where(move => move.touches(line)) is some(index) and index >= settled
    })
    .map(plank => boards + [plank])
}

// The last board takes the orange a good way farther without a bruise, but doesn't win yet.
fn makes_headway(land: Mountain, boards: [Board]) -> Bool {
  traced = fall.trace(land, boards)
  traced.ending != :caught
    and is_easy_to_see(land, boards)
    and farthest_unbruised(traced)
      >= farthest_unbruised(fall.trace(land, boards[..boards.size - 1])) + 6 * meter
}

fn farthest_unbruised(traced: Fall) -> Int {
  end = traced.hits.first_where(hit => hit.bruises > 0)?.before else traced.last
  traced.path[..end.path_index + 1].map(point => point.x).max() else never
}

// No board hides another, or the child.
fn is_easy_to_see(land: Mountain, boards: [Board]) -> Bool {
  boards.all(plank => {
    (plank.column - land.child_column).abs() > 4
      and boards.count(other => other.middle().minus(plank.middle()).length() < 6 * meter) == 1
  })
}

// A perfect win, in which every board and every condition counts.
fn is_worth_hinting(land: Mountain, boards: [Board]) -> Bool {
  traced = fall.trace(land, boards)
  if traced.ending != :caught or traced.bruises > 0 { return false }

  on_the_way = traced.hits.filter(hit => hit.before.tick < traced.last.tick)
  traced.last.tick <= longest_win
    and is_easy_to_see(land, boards)
    and Condition.all.all(state => on_the_way.any(hit => hit.before.condition == state))
    and boards.all(plank => not wins(land, boards.filter(other => other != plank)))
}
