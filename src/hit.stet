// One touch of a wall, which is a board or a stretch of ground. Only this module can make a Hit, so
// its claims cover every hit of every fall.
part proofs/hit

import ./condition { Condition, Split }
import ./geometry {
  Segment, Vector, exact_side, is_nearest, is_part_of_step, keeps_its_side, meter,
}
import ./snapshot { Snapshot }
import ./wall { Wall }

// The least speed at which a moving orange leaves a surface, so that rounding can't turn it back
// in.
const lift = 5

// `speed` is at right angles to the wall, and `after` is the orange's velocity as it leaves.
pub type Hit {
  pub readonly before: Snapshot,
  pub readonly wall: Wall,
  pub readonly speed: Int,
  pub readonly bruises: Int,
  pub readonly after: Vector,
}
  claim @speed >= 0 and @bruises == @speed / bruising_speed(@before.condition)
  claim is_head_on_speed(@speed, @before.velocity, facing(@wall.line, @before))
  claim leaves_the_wall(@after, facing(@wall.line, @before))
  claim suits_its_condition(@before, @speed, @after, facing(@wall.line, @before))
  claim gains_no_speed(@before.velocity, @after)

  // The ground is only hit from its open-air side, which is its left, and never end on.
  claim if @wall.surface is :ground { exact_side(@wall.line, @before.position) > 0 }

// These are 15, 12 and 8 meters a second.
pub spec fn bruising_speed(state: Condition) -> Int {
  claim result > 0

  match state {
    :frozen => 7500
    :wet => 6000
    :warm => 4000
  }
}

// A Vector without limits.
spec data Direction { x: Int, y: Int }

spec fn Direction.dot(self, vector: Vector) -> Int { @x * vector.x + @y * vector.y }

spec fn Direction.turned(self) -> Direction { Direction { x: @y, y: -@x } }

// The direction out of a wall toward the orange, as long as the wall. It's at right angles to the
// wall, unless the orange is in line with it. Then it runs back along the wall, against the orange.
spec fn facing(line: Segment, orange: Snapshot) -> Direction {
  span = Direction { x: line.to.x - line.from.x, y: line.to.y - line.from.y }
  left = Direction { x: -span.y, y: span.x }
  if left.dot(orange.position) > left.dot(line.from) { return left }
  if left.dot(orange.position) < left.dot(line.from) { return Direction { x: span.y, y: -span.x } }
  if span.dot(orange.velocity) > 0 { Direction { x: -span.x, y: -span.y } } else { span }
}

spec fn Direction.has_length(self, length: Int) -> Bool {
  length > 0 and length * length <= @x * @x + @y * @y < (length + 1) * (length + 1)
}

// The part of a velocity that goes into the wall, rounded down.
spec fn is_head_on_speed(speed: Int, velocity: Vector, outward: Direction) -> Bool {
  opaque
  any length: Int {
    outward.has_length(length)
      and speed * length <= max(-outward.dot(velocity), 0) < (speed + 1) * length
  }
}

spec fn leaves_the_wall(after: Vector, outward: Direction) -> Bool {
  opaque
  outward.dot(after) >= 0
}

// Condition.rebound's rules, for real velocities at a wall of any angle. Each speed here is
// multiplied by the wall's length.
spec fn suits_its_condition(
  before: Snapshot,
  speed: Int,
  after: Vector,
  outward: Direction,
) -> Bool {
  opaque
  into = max(-outward.dot(before.velocity), 0)
  out = outward.dot(after)
  along_before = size_of(outward.turned().dot(before.velocity))
  along_after = onward_part(outward.turned(), before.velocity, after)
  rounding = 8 * (size_of(outward.x) + size_of(outward.y))  // Under 2.5 cm a second.
  if along_after < -rounding { return false }  // No hit turns the orange round along the wall.

  match before.condition {
    :frozen => if speed >= 2000 { 10 * out >= 7 * into }
    :wet => out <= rounding and if along_before <= into { after.x == 0 and after.y == 0 }
    :warm => 4 * (out - rounding) <= into and 20 * (along_before - along_after - rounding) <= into
  }
}

// The part of `after` in this direction or its opposite, whichever `before` was going in.
spec fn onward_part(direction: Direction, before: Vector, after: Vector) -> Int {
  if direction.dot(before) < 0 { -direction.dot(after) } else { direction.dot(after) }
}

// Rounding can add a thousandth to the speed, and a tenth of a meter a second.
spec fn gains_no_speed(before: Vector, after: Vector) -> Bool {
  opaque
  1000 * (squared(after.x, after.y) - 50 * 50) <= 1002 * squared(before.x, before.y)
}

spec fn size_of(n: Int) -> Int { max(n, -n) }

pub spec fn squared(x: Int, y: Int) -> Int { x * x + y * y }

pub fn Hit.new(before: Snapshot, wall: Wall) -> Hit {
  require wall.line.to.minus(wall.line.from).length() >= meter
  proved require if wall.surface is :ground { exact_side(wall.line, before.position) > 0 }
  claim result.before == before and result.wall == wall

  (outward, along) = axes(wall.line, before.position, before.velocity)
  length = along.length()
  impact = Split {
    across: max(-before.velocity.dot(outward) / length, 0),  // A rounded move can graze a wall.
    along: before.velocity.dot(along) / length,
  }

  rebound = before.condition.rebound(impact)
  across = if rebound.along == 0 { rebound.across } else { max(rebound.across, lift) }
  bounce = outward.scaled(across, length)
  slide = along.scaled(rebound.along, length)
  after = bounce.plus(slide)

  spec out = Direction { x: outward.x, y: outward.y }
  spec side = Direction { x: along.x, y: along.y }
  prove facing(wall.line, before) == out
  proof joined_well(out, side, length, across, rebound.along, bounce, slide, after)
  proof split_well(out, side, length, before.velocity, impact)
  proof obeys_rules(out, side, length, before, impact, across, rebound.along, after)
  bruises = before.condition.bruises_from(impact.across)
  Hit { before, wall, speed: impact.across, bruises, after }
}

// The orange's move in this fraction of a tick after the hit. The nearest whole numbers to a short
// move can point back into the wall, and then it's rounded away from the wall instead.
pub fn Hit.onward(self, numerator: Int, denominator: Int) -> Vector {
  require 0 <= numerator <= denominator, denominator > 0
  claim is_part_of_step(Vector { x: 0, y: 0 }, result, @after)
  claim keeps_its_side(@wall.line, @before.position, result)

  (outward, _) = axes(@wall.line, @before.position, @before.velocity)
  var move = @after.scaled(numerator, denominator)
  if move.dot(outward) < 0 {
    move = @after.scaled_toward(numerator, denominator, outward)
    proof rounded_away(facing(@wall.line, @before), @after, numerator, denominator, move)
  }

  proof outward_keeps_side(@wall.line, @before, move)
  move
}

// The directions out of a wall toward the orange, and along the wall. Both are as long as the wall.
fn axes(line: Segment, position: Vector, velocity: Vector) -> (Vector, Vector) {
  span = line.to.minus(line.from)
  left = Vector { x: -span.y, y: span.x }
  side = line.side(position)
  if side != 0 { return (left.scaled(side.sign(), 1), span) }

  // The orange is in line with the wall, so it has run into the tip.
  (span.scaled(if velocity.dot(span) > 0 { -1 } else { 1 }, 1), left)
}
