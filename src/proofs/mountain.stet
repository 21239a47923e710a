// Why it's enough to look at a move's ends, and at where it crosses the sides of the child's reach.
part of mountain

// The move crosses the upright line at x, no higher than `top`.
spec fn crosses_side(move: Segment, x: Int, top: Int) -> Bool {
  (move.from.x < x < move.to.x and side_of(move, x, top) >= 0)
    or (move.to.x < x < move.from.x and side_of(move, x, top) <= 0)
}

spec fn side_of(move: Segment, x: Int, y: Int) -> Int {
  (move.to.x - move.from.x) * (y - move.from.y) - (move.to.y - move.from.y) * (x - move.from.x)
}

spec fn ends_in_or_crosses_reach(move: Segment, feet: Vector) -> Bool {
  is_in_reach_at(move, feet, Fraction { i: 0, n: 1 })
    or is_in_reach_at(move, feet, Fraction { i: 1, n: 1 })
    or crosses_side(move, feet.x - 2 * meter, feet.y + 3 * meter)
    or crosses_side(move, feet.x + 2 * meter, feet.y + 3 * meter)
}

proof fn touched_at_an_end_or_a_side(move: Segment, feet: Vector) {
  claim touches_reach(move, feet) == ends_in_or_crosses_reach(move, feet)

  crossing_is_in_reach(move, feet, feet.x - 2 * meter)
  crossing_is_in_reach(move, feet, feet.x + 2 * meter)
}

proof fn crossing_is_in_reach(move: Segment, feet: Vector, x: Int) {
  require feet.x - 2 * meter <= x <= feet.x + 2 * meter
  claim if crosses_side(move, x, feet.y + 3 * meter) { touches_reach(move, feet) }

  part = if move.from.x < x {
    Fraction { i: x - move.from.x, n: move.to.x - move.from.x }
  } else {
    Fraction { i: move.from.x - x, n: move.from.x - move.to.x }
  }

  prove if crosses_side(move, x, feet.y + 3 * meter) { is_in_reach_at(move, feet, part) }
}
