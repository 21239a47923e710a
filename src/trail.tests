import ./board { Board }
import ./wall { walls_of }

fn at(x: Int, y: Int) -> Vector { Vector { x, y } }

// A trail only asks whether a wall is a board, so any board will do.
fn board_between(from: Vector, to: Vector) -> Wall {
  Wall { line: Segment { from, to }, surface: :board(Board(0, 0, 0)) }
}

fn shelf(height: Int) -> Wall { board_between(at(-1000, height), at(1000, height)) }

test "a move with nothing in its way is made in full" {
  var trail = Trail.new([shelf(0)], at(0, 500))
  expect trail.advance(at(2000, -400)) is none
  expect trail.path == [at(0, 500), at(2000, 100)]
}

test "a move turns just short of the nearest wall" {
  var trail = Trail.new([shelf(-100), shelf(0), shelf(-200)], at(0, 500))
  expect trail.advance(at(0, -1000)) == Contact { wall: shelf(0), part: 5000 }
  expect trail.position() == at(0, 1)
}

test "a move along a wall's own line turns at its tip" {
  var trail = Trail.new([shelf(0)], at(-1500, 0))
  expect trail.advance(at(5000, 0)) == Contact { wall: shelf(0), part: 1000 }
  expect trail.position() == at(-1001, 0)
}

test "no speed carries the orange through a wall" {
  var trail = Trail.new([shelf(0)], at(0, 500))
  expect trail.advance(at(7, -(10.pow(each(3..=13))))) is not none
  expect trail.position().y > 0
}

test "the orange never gets out of a closed triangle" (steps: List<(i32, i32)>) {
  (a, b, c) = (at(-1000, -1000), at(1000, -1000), at(0, 1000))
  var trail = Trail.new([board_between(a, b), board_between(b, c), board_between(c, a)], at(0, 0))
  for (x, y) in steps {
    _ = trail.advance(at(x, y))
    here = trail.position()
    expect here.y > -1000 and here.y + 2 * here.x.abs() < 1000
  }
}

// Two slopes that meet at the origin.
fn ground(left: Vector, right: Vector, start: Vector) -> Trail {
  slopes = [Segment { from: left, to: at(0, 0) }, Segment { from: at(0, 0), to: right }]
  Trail.new(walls_of([], slopes), start)
}

test "a move that clips a peak hits the slope that it goes in by, and one over it flies on" {
  (side, slope) = each((-1, 0), (1, 1))
  var clips = ground(at(-1000, -1000), at(1000, -1000), at(side * 100, 0))
  expect clips.advance(at(-side * 200, 0)) == Contact { wall: clips.walls[slope], part: 5000 }
  expect clips.position() == at(side, 0)

  var clears = ground(at(-1000, -1000), at(1000, -1000), at(side * 100, 1))
  expect clears.advance(at(-side * 200, 0)) is none
}

test "a move that just clears a corner turns on the open-air side of the slope that it meets" {
  var trail = ground(at(-1000, 0), at(0, -1000), at(100, 1))
  expect trail.advance(at(-1100, -10))?.wall.line.from == at(-1000, 0)
  expect trail.position().y > 0
}

test "a move that meets the corner itself, and turns in line with one slope, hits the other" {
  var trail = ground(at(-1000, -1000), at(1000, 400), at(9, 11))
  expect trail.advance(at(-298, -363))?.wall.line.to == at(1000, 400)
  expect trail.position() == at(1, 1)
}

test "if a board lies over that other slope, the move turns sooner and hits the first" {
  slopes = ground(at(-1000, -1000), at(1000, 400), at(9, 11)).walls
  var trail = Trail.new([board_between(at(0, 0), at(1000, 600))] + slopes, at(9, 11))
  expect trail.advance(at(-298, -363))?.wall == slopes[0]
  expect trail.position().y > trail.position().x
}
