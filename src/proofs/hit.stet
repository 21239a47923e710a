// Why the rules for a split speed hold for real velocities, in spite of rounding.
part of hit

// Two directions at right angles, of the same length.
spec fn are_axes(out: Direction, side: Direction, length: Int) -> Bool {
  length >= meter and out.has_length(length) and (side == out.turned() or out == side.turned())
}

// A velocity's part in one direction is `part`, give or take rounding.
spec fn has_part(direction: Direction, length: Int, velocity: Vector, part: Int) -> Bool {
  min(2 * part, 0) - 2 * length
    <= direction.dot(velocity) - part * length
    <= max(2 * part, 0) + 2 * length
}

// `error_x` and `error_y` are what rounding added, multiplied by the length.
proof fn error_is_small(direction: Direction, length: Int, error_x: Int, error_y: Int) {
  require direction.has_length(length), size_of(error_x) <= length, size_of(error_y) <= length
  claim size_of(direction.x * error_x + direction.y * error_y) <= 2 * length * length

  prove size_of(direction.x) <= length and size_of(direction.y) <= length
  prove size_of(direction.x * error_x) <= length * length
}

spec fn is_joined(out: Direction, side: Direction, length: Int, a: Int, b: Int, v: Vector) -> Bool {
  size_of(v.x * length - out.x * a - side.x * b) <= length
    and size_of(v.y * length - out.y * a - side.y * b) <= length
}

proof fn keeps_part(out: Direction, side: Direction, length: Int, a: Int, b: Int, v: Vector) {
  require are_axes(out, side, length), is_joined(out, side, length, a, b, v)
  claim has_part(out, length, v, a)

  error_x = v.x * length - out.x * a - side.x * b
  error_y = v.y * length - out.y * a - side.y * b
  excess = squared(out.x, out.y) - length * length
  error_is_small(out, length, error_x, error_y)
  prove (out.dot(v) - a * length) * length == a * excess + out.x * error_x + out.y * error_y
  prove min(2 * a, 0) * length <= a * excess <= max(2 * a, 0) * length
}

// `a` and `b` are the speeds out of the wall and along it, which are joined into one velocity.
proof fn joined_well(
  out: Direction,
  side: Direction,
  length: Int,
  a: Int,
  b: Int,
  bounce: Vector,
  slide: Vector,
  after: Vector,
) {
  require are_axes(out, side, length), a >= 0
  require is_nearest(bounce.x, out.x * a, length), is_nearest(bounce.y, out.y * a, length)
  require is_nearest(slide.x, side.x * b, length), is_nearest(slide.y, side.y * b, length)
  require after.x == bounce.x + slide.x, after.y == bounce.y + slide.y
  claim is_joined(out, side, length, a, b, after)
  claim if b == 0 { out.dot(after) >= 0 }
  claim if a == 0 and b == 0 { after.x == 0 and after.y == 0 }
}

spec fn is_split(out: Direction, side: Direction, length: Int, v: Vector, impact: Split) -> Bool {
  impact.across >= 0
    and impact.across * length <= max(-out.dot(v), 0) < (impact.across + 1) * length
    and size_of(impact.along) * length
      <= size_of(side.dot(v))
      < (size_of(impact.along) + 1) * length
}

proof fn split_well(out: Direction, side: Direction, length: Int, v: Vector, impact: Split) {
  require length > 0
  require impact.across == max(-out.dot(v) / length, 0), impact.along == side.dot(v) / length
  claim is_split(out, side, length, v, impact)
  claim if impact.along > 0 { side.dot(v) > 0 }, if impact.along < 0 { side.dot(v) < 0 }
}

// Takes what Condition.rebound promises of `a` and `b`, and gives a Hit's claims.
proof fn obeys_rules(
  out: Direction,
  side: Direction,
  length: Int,
  before: Snapshot,
  impact: Split,
  a: Int,
  b: Int,
  after: Vector,
) {
  require are_axes(out, side, length), is_split(out, side, length, before.velocity, impact)
  require is_joined(out, side, length, a, b, after)
  require if b > 0 { side.dot(before.velocity) > 0 }, if b < 0 { side.dot(before.velocity) < 0 }
  require if b == 0 { out.dot(after) >= 0 } else { a >= lift }
  require 0 <= a <= max(impact.across, lift), size_of(b) <= size_of(impact.along)
  require match before.condition {
    :frozen => if impact.across >= 2000 { 100 * a >= 72 * impact.across }
    :wet => a <= lift
      and if size_of(impact.along) <= impact.across { after.x == 0 and after.y == 0 }
    :warm =>
      5 * (a - lift) <= impact.across and 20 * (size_of(impact.along) - size_of(b)) <= impact.across
  }

  claim leaves_the_wall(after, out)
  claim suits_its_condition(before, impact.across, after, out)
  claim gains_no_speed(before.velocity, after)

  keeps_part(out, side, length, a, b, after)
  keeps_part(side, out, length, b, a, after)
  no_gain(out, side, length, before.velocity, impact, a, b, after)
  prove size_of(out.x) + size_of(out.y) >= length
  prove size_of(out.turned().dot(before.velocity)) == size_of(side.dot(before.velocity))
  prove onward_part(out.turned(), before.velocity, after) >= (size_of(b) - 2) * length
}

proof fn no_gain(
  out: Direction,
  side: Direction,
  length: Int,
  v: Vector,
  impact: Split,
  a: Int,
  b: Int,
  after: Vector,
) {
  require are_axes(out, side, length), is_split(out, side, length, v, impact)
  require is_joined(out, side, length, a, b, after)
  require 0 <= a <= max(impact.across, lift), size_of(b) <= size_of(impact.along)
  claim gains_no_speed(v, after)

  s = impact.across
  u = size_of(impact.along)
  area = length * length
  true_area = squared(out.x, out.y)

  // Splitting rounds down.
  square_grows(s * length, out.dot(v))
  square_grows(u * length, side.dot(v))

  // Pythagoras holds along the wall's axes as it does along x and y.
  prove squared(out.dot(v), side.dot(v)) == true_area * squared(v.x, v.y)
  nearly_divides_out(squared(s, u), squared(v.x, v.y), area, true_area)

  // The rebound adds only the lift.
  square_grows(a, max(s, lift))
  square_grows(b, u)

  // Joining the parts is off by at most one in each coordinate.
  exact_x = out.x * a + side.x * b
  exact_y = out.y * a + side.y * b
  square_is_near(after.x * length, exact_x, length)
  square_is_near(after.y * length, exact_y, length)
  nearly_divides_out(
    1000 * squared(after.x, after.y) - 2_002_000,
    1001 * squared(a, b),
    area,
    true_area,
  )
}

// `move` is a fraction of `after`, with each coordinate rounded the way that `out` points.
proof fn rounded_away(
  out: Direction,
  after: Vector,
  numerator: Int,
  denominator: Int,
  move: Vector,
) {
  require leaves_the_wall(after, out), numerator >= 0, denominator > 0
  require (move.x * denominator - after.x * numerator) * out.x >= 0
  require (move.y * denominator - after.y * numerator) * out.y >= 0
  claim out.dot(move) >= 0
}

proof fn outward_keeps_side(line: Segment, orange: Snapshot, move: Vector) {
  require facing(line, orange).dot(move) >= 0
  claim keeps_its_side(line, orange.position, move)
}

proof fn square_grows(small: Int, large: Int) {
  require size_of(small) <= size_of(large)
  claim small * small <= large * large
}

proof fn square_is_near(rounded: Int, exact: Int, error: Int) {
  require size_of(rounded - exact) <= error
  claim 1000 * rounded * rounded <= 1001 * exact * exact + 1_001_000 * error * error

  square_grows(rounded - exact, error)
  square_grows(0, exact - 1000 * (rounded - exact))
}

proof fn nearly_divides_out(low: Int, high: Int, area: Int, true_area: Int) {
  require high >= 0, area > 0, 5000 * true_area <= 5001 * area, low * area <= true_area * high
  claim 5000 * low <= 5001 * high
}
