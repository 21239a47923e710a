// Why segments that `touches` calls apart have no point in common.
part of geometry

proof fn apart_never_meet(a: Segment, b: Segment) {
  claim if boxes_are_apart(a, b) or a.has_on_one_side(b) or b.has_on_one_side(a) {
    never_meet(a, b)
  }

  prove if boxes_are_apart(a, b) or a.has_on_one_side(b) or b.has_on_one_side(a) {
    every i: Int, j: Int, n: Int { not meet_at(a, b, i, j, n) }
  } by {
    prove every i: Int, j: Int, n: Int { not meet_at(a, b, i, j, n) } by {
      if meet_at(a, b, i, j, n) {
        meeting_is_in_both_boxes(a, b, i, j, n)
        meeting_straddles_line(a, b, i, j, n)
        meeting_straddles_line(b, a, j, i, n)
      }
    }
  }
}

spec fn exact_side(line: Segment, point: Vector) -> Int {
  (line.to.x - line.from.x) * (point.y - line.from.y)
    - (line.to.y - line.from.y) * (point.x - line.from.x)
}

proof fn meeting_is_in_both_boxes(a: Segment, b: Segment, i: Int, j: Int, n: Int) {
  require meet_at(a, b, i, j, n)
  claim not boxes_are_apart(a, b)

  ranges_overlap(a.from.x, a.to.x, b.from.x, b.to.x, i, j, n)
  ranges_overlap(a.from.y, a.to.y, b.from.y, b.to.y, i, j, n)
}

proof fn ranges_overlap(a0: Int, a1: Int, b0: Int, b1: Int, i: Int, j: Int, n: Int) {
  require n > 0, 0 <= i <= n, 0 <= j <= n, (n - i) * a0 + i * a1 == (n - j) * b0 + j * b1
  claim min(b0, b1) <= max(a0, a1) and min(a0, a1) <= max(b0, b1)

  blend_is_between(a0, a1, i, n)
  blend_is_between(b0, b1, j, n)
}

// The meeting point is on a's line, and its side is a blend of the sides of b's two ends.
proof fn meeting_straddles_line(a: Segment, b: Segment, i: Int, j: Int, n: Int) {
  require meet_at(a, b, i, j, n)
  claim min(exact_side(a, b.from), exact_side(a, b.to))
    <= 0
    <= max(exact_side(a, b.from), exact_side(a, b.to))

  prove (n - j) * exact_side(a, b.from) + j * exact_side(a, b.to) == 0

  blend_is_between(exact_side(a, b.from), exact_side(a, b.to), j, n)
}

proof fn blend_is_between(first: Int, second: Int, i: Int, n: Int) {
  require 0 <= i <= n
  claim n * min(first, second) <= (n - i) * first + i * second <= n * max(first, second)
}
