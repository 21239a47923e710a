// Why segments that `touches` calls apart have no point in common.
part of geometry

proof fn apart_never_meet(a: Segment, b: Segment) {
  claim if boxes_are_apart(a, b) or a.has_on_one_side(b) or b.has_on_one_side(a) {
    never_meet(a, b)
  }

  prove if boxes_are_apart(a, b) or a.has_on_one_side(b) or b.has_on_one_side(a) {
    every i: Int, j: Int, n: Int { not meet_at(a, b, i, j, n) }
  } by {
    prove every i: Int, j: Int, n: Int { not meet_at(a, b, i, j, n) } by {
      if meet_at(a, b, i, j, n) {
        meeting_is_in_both_boxes(a, b, i, j, n)
        meeting_straddles_line(a, b, i, j, n)
        meeting_straddles_line(b, a, j, i, n)
      }
    }
  }
}

proof fn meeting_is_in_both_boxes(a: Segment, b: Segment, i: Int, j: Int, n: Int) {
  require meet_at(a, b, i, j, n)
  claim not boxes_are_apart(a, b)
}

// The meeting point is on a's line, and its side is a blend of the sides of b's two ends.
proof fn meeting_straddles_line(a: Segment, b: Segment, i: Int, j: Int, n: Int) {
  require meet_at(a, b, i, j, n)
  claim min(exact_side(a, b.from), exact_side(a, b.to))
    <= 0
    <= max(exact_side(a, b.from), exact_side(a, b.to))

  prove (n - j) * exact_side(a, b.from) + j * exact_side(a, b.to) == 0
}
