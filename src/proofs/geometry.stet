// Why segments that `touches` calls apart have no point in common, and ones that cross do.
part of geometry

proof fn apart_never_meet(a: Segment, b: Segment) {
  claim if boxes_are_apart(a, b) or a.has_on_one_side(b) or b.has_on_one_side(a) {
    never_meet(a, b)
  }

  prove if boxes_are_apart(a, b) or a.has_on_one_side(b) or b.has_on_one_side(a) {
    every i: Int, j: Int, n: Int { not meet_at(a, b, i, j, n) }
  } by {
    prove every i: Int, j: Int, n: Int { not meet_at(a, b, i, j, n) } by {
      if meet_at(a, b, i, j, n) {
        meeting_is_in_both_boxes(a, b, i, j, n)
        meeting_straddles_line(a, b, i, j, n)
        meeting_straddles_line(b, a, j, i, n)
      }
    }
  }
}

proof fn meeting_is_in_both_boxes(a: Segment, b: Segment, i: Int, j: Int, n: Int) {
  require meet_at(a, b, i, j, n)
  claim not boxes_are_apart(a, b)
}

// The meeting point is on a's line, and its side is a blend of the sides of b's two ends.
proof fn meeting_straddles_line(a: Segment, b: Segment, i: Int, j: Int, n: Int) {
  require meet_at(a, b, i, j, n)
  claim min(exact_side(a, b.from), exact_side(a, b.to))
    <= 0
    <= max(exact_side(a, b.from), exact_side(a, b.to))

  prove (n - j) * exact_side(a, b.from) + j * exact_side(a, b.to) == 0
}

// Each segment's sides of the other's line say how far along it they meet.
proof fn crossing_meets(a: Segment, b: Segment) {
  claim if exact_side(b, a.from) > 0 >= exact_side(b, a.to)
      and min(exact_side(a, b.from), exact_side(a, b.to))
        <= 0
        <= max(exact_side(a, b.from), exact_side(a, b.to)) {
    meet(a, b)
  }

  i = exact_side(b, a.from)
  at = Meeting { i, j: -exact_side(a, b.from), n: i - exact_side(b, a.to) }
  prove exact_side(a, b.to) == at.n - at.j
  prove if 0 < at.i <= at.n and 0 <= at.j <= at.n { meet_at(a, b, at.i, at.j, at.n) }
}
