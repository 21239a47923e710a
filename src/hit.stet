// One touch of a wall, which is a board or a stretch of ground. Only this module can make a Hit, so
// its claims cover every hit of every fall.
import ./board { Board }
import ./condition { Condition, Split }
import ./geometry { Segment, Vector }
import ./snapshot { Snapshot }

// The least speed at which a moving orange leaves a surface, so that rounding can't turn it back
// in.
const lift = 5

// `board` is none for the ground. `speed` is at right angles to the wall, and `after` is the
// velocity with which the orange leaves it.
pub type Hit {
  pub readonly before: Snapshot,
  pub readonly board: Board?,
  pub readonly wall: Segment,
  pub readonly speed: Int,
  pub readonly bruises: Int,
  pub readonly after: Vector,
}
  claim @speed >= 0 and @bruises == @speed / bruising_speed(@before.condition)
  claim is_head_on_speed(@speed, @before.velocity, facing(@wall, @before))

// These are 15, 12 and 8 meters a second.
spec fn bruising_speed(state: Condition) -> Int {
  claim result > 0

  match state {
    :frozen => 7500
    :wet => 6000
    :warm => 4000
  }
}

// A Vector without limits.
spec data Direction { x: Int, y: Int }

spec fn Direction.dot(self, vector: Vector) -> Int { @x * vector.x + @y * vector.y }

// The direction out of a wall toward the orange, as long as the wall. It's at right angles to the
// wall, unless the orange is in line with it. Then it runs back along the wall, against the orange.
spec fn facing(wall: Segment, orange: Snapshot) -> Direction {
  span = Direction { x: wall.to.x - wall.from.x, y: wall.to.y - wall.from.y }
  left = Direction { x: -span.y, y: span.x }
  if left.dot(orange.position) > left.dot(wall.from) { return left }
  if left.dot(orange.position) < left.dot(wall.from) { return Direction { x: span.y, y: -span.x } }
  if span.dot(orange.velocity) > 0 { Direction { x: -span.x, y: -span.y } } else { span }
}

spec fn Direction.has_length(self, length: Int) -> Bool {
  length > 0 and length * length <= @x * @x + @y * @y < (length + 1) * (length + 1)
}

// The part of a velocity that goes into the wall, rounded down.
spec fn is_head_on_speed(speed: Int, velocity: Vector, outward: Direction) -> Bool {
  opaque
  any length: Int {
    outward.has_length(length)
      and speed * length <= max(-outward.dot(velocity), 0) < (speed + 1) * length
  }
}

pub fn Hit.new(before: Snapshot, wall: Segment, plank: Board?) -> Hit {
  claim result.before == before and result.wall == wall and result.board == plank

  (outward, along) = axes(wall, before.position, before.velocity)
  length = along.length()
  impact = Split {
    across: max(-before.velocity.dot(outward) / length, 0),  // A rounded move can graze a wall.
    along: before.velocity.dot(along) / length,
  }

  rebound = before.condition.rebound(impact)
  across = if rebound.along == 0 { rebound.across } else { max(rebound.across, lift) }
  prove facing(wall, before) == Direction { x: outward.x, y: outward.y }
  prove facing(wall, before).has_length(length)
  Hit {
    before,
    board: plank,
    wall,
    speed: impact.across,
    bruises: before.condition.bruises_from(impact),
    after: outward.scaled(across, length).plus(along.scaled(rebound.along, length)),
  }
}

// The directions out of a wall toward the orange, and along the wall. Both are as long as the wall.
fn axes(wall: Segment, position: Vector, velocity: Vector) -> (Vector, Vector) {
  span = wall.to.minus(wall.from)
  left = Vector { x: -span.y, y: span.x }
  side = wall.side(position)
  if side != 0 { return (left.scaled(side.sign(), 1), span) }

  // The orange is in line with the wall, so it has run into the tip.
  (span.scaled(if velocity.dot(span) > 0 { -1 } else { 1 }, 1), left)
}
