import ./board { Board }

fn vector(x: Int, y: Int) -> Vector { Vector { x, y } }

// The wall counts as a board, since only a board can be hit from either side, or on a tip.
fn hit_by(state: Condition, position: Vector, velocity: Vector, line: Segment) -> Hit {
  before = Snapshot { tick: 1, position, velocity, condition: state }
  Hit.new(before, Wall { line, surface: :board(Board(0, 0, 0)) })
}

// Either way round, since a board has no front or back.
fn each_way(from: Vector, to: Vector) -> Segment {
  each(Segment { from, to }, Segment { from: to, to: from })
}

test "a fall of 16 m/s onto a level wall bruises the orange in every condition" {
  (state, bruises, after) = each(
    (Condition.frozen, 1, vector(1400, 6550)),
    (Condition.wet, 1, vector(0, 0)),
    (Condition.warm, 2, vector(2680, 1350)),
  )

  level = each_way(vector(-30_000, 0), vector(30_000, 0))
  touch = hit_by(state, vector(0, 1), vector(3000, -8000), level)
  expect (touch.speed, touch.bruises, touch.after) == (8000, bruises, after)
}

test "only the speed at right angles to a slope counts, from above or below" {
  side = each(1, -1)
  slope = each_way(vector(-40_000, -30_000), vector(40_000, 30_000))
  touch = hit_by(:warm, vector(0, side), vector(0, -side * 5000), slope)
  expect (touch.speed, touch.bruises) == (4000, 1)

  // It leaves at 550 out of the slope, and 2840 along it.
  expect touch.after == vector(side * (-330 - 2272), side * (440 - 1704))
}

test "an orange that runs into either tip of a wall hits it head on, and goes back" {
  (state, back) = each((Condition.frozen, 6550), (Condition.wet, 0), (Condition.warm, 1350))
  end = each(1, -1)
  upright = each_way(vector(0, -30_000), vector(0, 30_000))
  touch = hit_by(state, vector(0, end * 30_001), vector(0, -end * 8000), upright)
  expect touch.speed == 8000 and touch.bruises > 0
  expect touch.after == vector(0, end * back)
}

test "no speed along a wall adds a bruise" {
  (state, speed) = each((Condition.frozen, 7499), (Condition.wet, 5999), (Condition.warm, 3999))
  level = each_way(vector(-30_000, 0), vector(30_000, 0))
  expect hit_by(state, vector(0, 1), vector(99_999, -speed), level).bruises == 0
}
