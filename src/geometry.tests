fn segment(x1: Int, y1: Int, x2: Int, y2: Int) -> Segment {
  Segment { from: Vector { x: x1, y: y1 }, to: Vector { x: x2, y: y2 } }
}

test "a move touches a board that it crosses, ends on or clips at the tip" {
  board = segment(0, 0, 10, 0)
  expect segment(5, 1, 5, -1).touches(board)
  expect segment(5, 1, 5, 0).touches(board)
  expect segment(9, 1, 11, -1).touches(board)
  expect segment(-5, 0, 15, 0).touches(board)
  expect segment(5, 1_000_000_000, 6, -1_000_000_000).touches(board)

  expect not segment(5, 2, 5, 1).touches(board)
  expect not segment(10, 1, 11, -1).touches(board)
  expect not segment(11, 0, 15, 0).touches(board)
}

// The points at each nth of the way along a segment, with their coordinates multiplied by n.
fn samples(line: Segment, n: Int) -> List<(Int, Int)> {
  List.filled_by(n + 1, i => {
    ((n - i) * line.from.x + i * line.to.x, (n - i) * line.from.y + i * line.to.y)
  })
}

// On a grid of 3 by 3, segments can only meet at a fraction whose denominator is at most 8.
test "on a small grid, segments touch exactly when a search finds a common point" {
  lines = List.filled_by(81, n => segment(n % 3, n / 3 % 3, n / 9 % 3, n / 27))
  for a in lines {
    for b in lines {
      has_common_point = [5, 6, 7, 8].any(n => {
        others = samples(b, n)
        samples(a, n).any(point => others.has(point))
      })

      expect a.touches(b) == has_common_point
    }
  }
}
