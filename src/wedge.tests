import ./condition { Condition }
import ./geometry { Vector }

fn bruises_at(state: Condition, x: Int, y: Int) -> Int {
  position = Vector { x: 0, y: 0 }
  Wedge.new(Snapshot { tick: 1, position, velocity: Vector { x, y }, condition: state }).bruises
}

test "a wedge bruises by its whole speed, from 15, 12 and 8 meters a second" {
  (state, x, y) = each(
    (Condition.frozen, 4500, -6000),
    (Condition.wet, 3600, -4800),
    (Condition.warm, 2400, 3200),
  )
  expect bruises_at(state, x - 1, y) == 0
  expect bruises_at(state, x, y) == 1
  expect bruises_at(state, -3 * x, 3 * y) == 3
}
