fn at(x: Int, y: Int) -> Vector { Vector { x, y } }

fn shelf(height: Int) -> Segment { Segment { from: at(-1000, height), to: at(1000, height) } }

test "a move with nothing in its way is made in full" {
  var trail = Trail.new([shelf(0)], [], at(0, 500))
  expect trail.advance(at(2000, -400)) is none
  expect trail.path == [at(0, 500), at(2000, 100)]
}

test "a move stops just short of the nearest wall" {
  var trail = Trail.new([shelf(-100), shelf(0), shelf(-200)], [], at(0, 500))
  expect trail.advance(at(0, -1000)) == Contact { wall: 1, part: 5000 }
  expect trail.position() == at(0, 1)
}

test "a move along a wall's own line stops at its tip" {
  var trail = Trail.new([shelf(0)], [], at(-1500, 0))
  expect trail.advance(at(5000, 0)) == Contact { wall: 0, part: 1000 }
  expect trail.position() == at(-1001, 0)
}

test "no speed carries the orange through a wall" {
  var trail = Trail.new([shelf(0)], [], at(0, 500))
  expect trail.advance(at(7, -(10.pow(each(3..=13))))) is not none
  expect trail.position().y > 0
}

test "the orange never gets out of a closed triangle" (steps: List<(i32, i32)>) {
  (a, b, c) = (at(-1000, -1000), at(1000, -1000), at(0, 1000))
  walls: List<Segment> = [
    Segment { from: a, to: b },
    Segment { from: b, to: c },
    Segment { from: c, to: a },
  ]

  var trail = Trail.new(walls, [], at(0, 0))
  for (x, y) in steps {
    _ = trail.advance(at(x, y))
    here = trail.position()
    expect here.y > -1000 and here.y + 2 * here.x.abs() < 1000
  }
}
