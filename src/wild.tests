import codec
import sha256
import ./attempt { Attempt }
import ./condition { Condition }
import ./fall
import ./geometry { Segment, Vector, meter }
import ./looks { expect_a_whole_child, expect_to_look_like_a_mountain, zone_order }
import ./picture
import ./sweep { every_angle, every_board }

test "the three hundreds allow one, two and three boards" {
  expect wild_puzzles.map(puzzle => puzzle.mountain.name)
    == List.filled_by(300, i => "wild {i + 1}")
  expect wild_puzzles.map(puzzle => Int(puzzle.mountain.max_boards))
    == List.filled(100, 1) + List.filled(100, 2) + List.filled(100, 3)
}

test "the wild mountains that allow several boards need several" {
  expect wild_puzzles.map(puzzle => puzzle.mountain.needs_several_boards)
    == List.filled(100, false) + List.filled(200, true)
}

// If this fails, a friend can no longer replay an old win, so mend the mountains and not the hash.
test "each number is the mountain that it has always been" {
  mountains = wild_puzzles.map(puzzle => {
    land = puzzle.mountain
    corners = land.ground.map(at => "{at.column} {at.row} {at.zone.name}")
    "{corners.join(" ")} {land.child_column}"
  })

  expect codec.hex(sha256.sha256(mountains.join("\n")))
    == "b8fa1072ed76c7ae57e8b55e235e6040cda3c00c7576b275eb6c4692df340328"
}

test "each wild mountain looks like a mountain" {
  expect_to_look_like_a_mountain(each(wild_puzzles).mountain)
}

test "no two wild mountains have the same outline, even at different heights" {
  outlines = wild_puzzles.map(puzzle => {
    land = puzzle.mountain
    List.filled_by(72, column => land.height_at(0) - land.height_at(column * meter))
  })

  expect Set.of(outlines).size == 300
}

test "each hundred has at least four orders of zones" {
  for hundred in wild_puzzles.chunks(100) {
    expect Set.of(hundred.map(puzzle => zone_order(puzzle.mountain))).size >= 4
  }
}

test "the child stands left of column 55 on at least 30 wild mountains" {
  expect wild_puzzles.count(puzzle => puzzle.mountain.child_column < 55) >= 30
}

type Feature = cliff | hollow | ridge | long_slope

// Only what's between the picnic and the child counts.
fn has_feature(land: Mountain, feature: Feature) -> Bool {
  way = land.ground[2..].filter(at => at.column < land.child_column)
  for i in 1..way.size {
    (across, up) = (way[i].column - way[i - 1].column, way[i].row - way[i - 1].row)
    is_here = match feature {
      :cliff => across <= 1 and up <= -3
      :hollow => up > 0 and way[..i].any(at => at.row >= way[i].row)
      :ridge => up > 0 and way.get(i + 1) is some(after) and after.row < way[i].row
      :long_slope => across >= 12 and up < 0
    }

    if is_here { return true }
  }

  false
}

test "cliffs, hollows, ridges and long slopes are each common in each hundred" {
  feature = each(Feature.all)
  for hundred in wild_puzzles.chunks(100) {
    expect hundred.count(puzzle => has_feature(puzzle.mountain, feature)) >= 25
  }
}

fn wins(land: Mountain, boards: [Board]) -> Bool { fall.trace(land, boards).ending == :caught }

test "each hinted layout wins with no bruise, and every board and every condition counts" {
  puzzle = each(wild_puzzles)
  (land, boards) = (puzzle.mountain, puzzle.solution)
  traced = fall.trace(land, boards)
  expect boards.size == land.max_boards and (traced.ending, traced.bruises) == (:caught, 0)
  for i in 0..boards.size { expect not wins(land, boards[..i] + boards[i + 1..]) }
  for state in Condition.all { expect traced.hits.any(hit => hit.before.condition == state) }
  expect_a_whole_child(land, picture.draw(land, boards, none))
}

// Every move that the orange sets out on with no boards, including the part that a hit cuts off. A
// move after a hit is some part of this one, give or take its rounding.
fn attempted_moves(land: Mountain) -> List<Segment> {
  traced = fall.trace(land, [])
  starts = traced.snapshots.map(at => (at.position, at.velocity.minus(Vector { x: 0, y: 250 })))
    + traced.hits.map(hit => (hit.before.position, hit.after))
  starts.map(((from, step)) => Segment { from, to: from.plus(step) })
}

// True for any board within a millimeter of the move, and for some that are farther. The side of a
// point is its distance from the board's line, times the board's length.
fn may_meet(line: Segment, move: Segment) -> Bool {
  gap = meter / 1000
  min(move.from.x, move.to.x) - gap <= max(line.from.x, line.to.x)
    and max(move.from.x, move.to.x) + gap >= min(line.from.x, line.to.x)
    and min(move.from.y, move.to.y) - gap <= max(line.from.y, line.to.y)
    and max(move.from.y, move.to.y) + gap >= min(line.from.y, line.to.y)
    and min(line.side(move.from), line.side(move.to)) <= gap * 6 * meter
    and max(line.side(move.from), line.side(move.to)) >= -gap * 6 * meter
}

// Any other board leaves the fall as it is with no boards.
fn boards_in_the_way(land: Mountain) -> Set<Board> {
  var boards = Set<Board>()
  for move in attempted_moves(land) {
    (left, right) = (min(move.from.x, move.to.x) / meter, max(move.from.x, move.to.x) / meter)
    (low, high) = (min(move.from.y, move.to.y) / meter / 2, max(move.from.y, move.to.y) / meter / 2)
    for column in max(left - 3, 0)..min(right + 4, 72) {
      for row in max(low - 2, 0)..min(high + 3, 22) {
        for angle in every_angle {
          plank = Board(column, row, angle)
          if may_meet(plank.line(), move) { boards.add(plank) }
        }
      }
    }
  }

  boards
}

test "a board that isn't in the way leaves the fall as it is with no boards" {
  set_time_limit(120s)
  land = wild_puzzles[each(100, 203)].mountain
  bare = fall.trace(land, [])
  in_the_way = boards_in_the_way(land)
  for plank in every_board() {
    if in_the_way.has(plank) or land.obstacle_to(plank) is not none { continue }
    expect fall.trace(land, [plank]) == bare
  }
}

// Nor is any board refused that could be set in steps of 15 degrees.
test "no single board wins a wild mountain that allows more" {
  set_time_limit(120s)
  land = each(wild_puzzles[100..]).mountain
  expect not wins(land, [])
  for plank in boards_in_the_way(land) {
    if land.obstacle_to(plank) is not none or not wins(land, [plank]) { continue }
    var attempt = Attempt.new(land)
    expect attempt.add(plank) fails :wins_alone
    expect plank.angle % 15 != 0
  }
}
