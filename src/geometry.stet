// Exact plane geometry in whole numbers. x grows to the right, and y grows upward.
part proofs/geometry

// Lengths are in tenths of a millimeter, which is fine enough that rounding doesn't steer a roll.
pub const meter = 10_000

// A position, or a velocity.
pub data Vector { x: Int, y: Int }

pub fn Vector.plus(self, other: Vector) -> Vector { Vector { x: @x + other.x, y: @y + other.y } }

pub fn Vector.minus(self, other: Vector) -> Vector { Vector { x: @x - other.x, y: @y - other.y } }

// Multiplies by a fraction, and rounds to the nearest whole numbers.
pub fn Vector.scaled(self, numerator: Int, denominator: Int) -> Vector {
  require denominator > 0
  claim is_nearest(result.x, @x * numerator, denominator)
  claim is_nearest(result.y, @y * numerator, denominator)
  claim if 0 <= numerator <= denominator { is_part_of_step(Vector { x: 0, y: 0 }, result, self) }
  claim if numerator == denominator { result == self }

  Vector { x: nearest(@x * numerator, denominator), y: nearest(@y * numerator, denominator) }
}

pub spec fn is_nearest(rounded: Int, numerator: Int, denominator: Int) -> Bool {
  -denominator <= 2 * (rounded * denominator - numerator) <= denominator
}

fn nearest(numerator: Int, denominator: Int) -> Int {
  (numerator + numerator.sign() * (denominator / 2)) / denominator
}

// Multiplies by a fraction, and rounds each coordinate the way that `direction` points.
pub fn Vector.scaled_toward(self, numerator: Int, denominator: Int, direction: Vector) -> Vector {
  require denominator > 0
  claim (result.x * denominator - @x * numerator) * direction.x >= 0
  claim (result.y * denominator - @y * numerator) * direction.y >= 0
  claim if 0 <= numerator <= denominator { is_part_of_step(Vector { x: 0, y: 0 }, result, self) }

  Vector {
    x: rounded_toward(@x * numerator, denominator, direction.x),
    y: rounded_toward(@y * numerator, denominator, direction.y),
  }
}

fn rounded_toward(numerator: Int, denominator: Int, direction: Int) -> Int {
  if direction < 0 { numerator.floor_div(denominator) } else { numerator.ceil_div(denominator) }
}

pub fn Vector.dot(self, other: Vector) -> Int { @x * other.x + @y * other.y }

// Rounded down.
pub fn Vector.length(self) -> Int { @dot(self).isqrt() }

// Going from one point to the other takes all or part of a step, both across and up.
pub spec fn is_part_of_step(from: Vector, to: Vector, step: Vector) -> Bool {
  min(step.x, 0) <= to.x - from.x <= max(step.x, 0)
    and min(step.y, 0) <= to.y - from.y <= max(step.y, 0)
}

// A straight line that includes both of its ends: a board, a stretch of ground or a move.
pub data Segment { from: Vector, to: Vector }

// The point that's this fraction of the way along, to the nearest whole numbers.
pub fn Segment.point_at(self, numerator: Int, denominator: Int) -> Vector {
  @from.plus(@to.minus(@from).scaled(numerator, denominator))
}

// Positive for a point to the left of the segment's line, negative to its right, and 0 on it. Its
// size is in proportion to the point's distance from that line.
pub fn Segment.side(self, point: Vector) -> Int {
  (@to.x - @from.x) * (point.y - @from.y) - (@to.y - @from.y) * (point.x - @from.x)
}

// The same for claims, where it can't overflow.
pub spec fn exact_side(line: Segment, point: Vector) -> Int {
  (line.to.x - line.from.x) * (point.y - line.from.y)
    - (line.to.y - line.from.y) * (point.x - line.from.x)
}

// A step from a point that's to one side of a line ends on that side too.
pub spec fn keeps_its_side(line: Segment, from: Vector, step: Vector) -> Bool {
  before = exact_side(line, from)
  after = before + (line.to.x - line.from.x) * step.y - (line.to.y - line.from.y) * step.x
  (if before > 0 { after > 0 }) and (if before < 0 { after < 0 })
}

// Whether the two segments have any point in common. It looks at their whole lengths, and not at
// samples, so no move is long enough to jump over a board.
pub fn Segment.touches(self, other: Segment) -> Bool {
  claim if not result { never_meet(self, other) }
  claim if result and exact_side(other, @from) > 0 { meet(self, other) }

  proof apart_never_meet(self, other)
  proof crossing_meets(self, other)
  is_apart = boxes_are_apart(self, other) or @has_on_one_side(other) or other.has_on_one_side(self)
  not is_apart
}

fn boxes_are_apart(a: Segment, b: Segment) -> Bool {
  max(a.from.x, a.to.x) < min(b.from.x, b.to.x)
    or max(b.from.x, b.to.x) < min(a.from.x, a.to.x)
    or max(a.from.y, a.to.y) < min(b.from.y, b.to.y)
    or max(b.from.y, b.to.y) < min(a.from.y, a.to.y)
}

fn Segment.has_on_one_side(self, other: Segment) -> Bool {
  first = @side(other.from)
  second = @side(other.to)
  (first > 0 and second > 0) or (first < 0 and second < 0)
}

// Whether the segment goes from one side of the point to the other, below it or through it.
pub fn Segment.passes_under(self, point: Vector) -> Bool {
  (@from.x < point.x < @to.x and @side(point) >= 0)
    or (@to.x < point.x < @from.x and @side(point) <= 0)
}

// The point i/n of the way along a is the point j/n of the way along b. Segments with whole-number
// ends that meet at all do so at such a point, though its coordinates needn't be whole.
spec fn meet_at(a: Segment, b: Segment, i: Int, j: Int, n: Int) -> Bool {
  n > 0
    and 0 <= i <= n
    and 0 <= j <= n
    and (n - i) * a.from.x + i * a.to.x == (n - j) * b.from.x + j * b.to.x
    and (n - i) * a.from.y + i * a.to.y == (n - j) * b.from.y + j * b.to.y
}

pub spec fn never_meet(a: Segment, b: Segment) -> Bool {
  every i: Int, j: Int, n: Int { not meet_at(a, b, i, j, n) }
}

spec data Meeting { i: Int, j: Int, n: Int }

pub spec fn meet(a: Segment, b: Segment) -> Bool {
  opaque
  any at: Meeting { meet_at(a, b, at.i, at.j, at.n) }
}
