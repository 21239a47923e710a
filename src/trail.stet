// The orange's path among walls, which are the boards and the ground. Only this module can extend a
// path, so its claim covers every move that the orange makes.
import ./geometry { Segment, Vector, exact_side, is_part_of_step, keeps_its_side, meet, never_meet }
import ./wall { Wall }

// Parts of a move, or of a tick, are counted in these.
pub const whole = 10_000

pub type Trail { pub readonly walls: List<Wall>, pub readonly path: List<Vector> }
  claim @path.size > 0
  claim every wall in @walls { stays_clear(@path, wall.line) }

// No straight piece of the path has a point in common with the line.
pub spec fn stays_clear(path: [Vector], line: Segment) -> Bool {
  every i in 1..path.size { never_meet(Segment { from: path[i - 1], to: path[i] }, line) }
}

// The step starts on the wall's line, or gets as far as that line.
spec fn reaches(wall: Wall, from: Vector, step: Vector) -> Bool {
  exact_side(wall.line, from) == 0 or not keeps_its_side(wall.line, from, step)
}

// The move starts and turns on the slope's open-air side, and would have gone on to a point of the
// slope itself. The turning point is rounded, so it may be a little off the move's line.
spec fn runs_into(slope: Segment, move: Segment, turning_point: Vector) -> Bool {
  exact_side(slope, move.from) > 0
    and exact_side(slope, turning_point) > 0
    and (meet(move, slope) or meet(Segment { from: turning_point, to: move.to }, slope))
}

// Which wall blocked a move, and what part of the move came before it.
pub data Contact { wall: Wall, part: Int }

pub fn Trail.new(take walls: List<Wall>, start: Vector) -> Trail { Trail { walls, path: [start] } }

pub fn Trail.position(self) -> Vector { @path[@path.size - 1] }

// Before the orange has moved, this is just the point where it starts.
pub fn Trail.last_move(self) -> Segment {
  Segment { from: @path[max(@path.size - 2, 0)], to: @position() }
}

// Moves by `step`, or else to just short of the first wall in the way.
pub fn Trail.advance(edit self, step: Vector) -> Contact? {
  claim @walls == old @walls
  claim (old @path).is_prefix_of(@path) and @path.size <= old @path.size + 1
  claim if result is none { @path == old @path + [(old self).position().plus(step)] }
  claim is_part_of_step((old self).position(), @position(), step)
  claim if result is some(contact) { 0 <= contact.part <= whole }

  // A wall can't block a move that stays to one side of it.
  claim if result is some(contact) {
    @walls.has(contact.wall) and reaches(contact.wall, (old self).position(), step)
  }

  // The ground only blocks a move that runs into it from the open air.
  claim if result is some(contact) and contact.wall.surface is :ground {
    start = (old self).position()
    runs_into(contact.wall.line, Segment { from: start, to: start.plus(step) }, @position())
  }

  move = Segment { from: @position(), to: @position().plus(step) }
  contact = @first_contact(move) else {
    @path.push(move.to)
    return none
  }

  // With no room to move, the orange hits the wall from where it is.
  turn = @turn_before(contact, move) else return contact
  @path.push(turn.point)
  Contact { wall: turn.wall, part: contact.part }
}

// Where the orange turns, and the wall that it hits from there.
data Turn { point: Vector, wall: Wall }

// A turning point is rounded, which can put it on or past a wall. So this backs off along the move,
// twice as far each time, until it finds a point where the orange can turn.
fn Trail.turn_before(self, contact: Contact, move: Segment) -> Turn? {
  var margin = 1
  while margin < contact.part {
    point = move.point_at(contact.part - margin, whole)
    if @wall_hit_from(point, move, contact.wall) is some(wall) { return Turn { point, wall } }
    margin *= 2
  }

  none
}

// Takes a move that meets the wall `met`. Returns the wall that the orange hits if it turns at this
// point, or none if it can't turn there.
fn Trail.wall_hit_from(self, point: Vector, move: Segment, met: Wall) -> Wall? {
  if @is_blocked(Segment { from: move.from, to: point }) { return none }
  if met.can_be_hit_from(point) { met } else { @other_slope_at_corner(point, move, met.line) }
}

// Beside a corner, rounding can put a turning point in line with the slope that the move meets, or
// behind it, and so over the other slope. If the move meets the corner itself, that one fits too.
// Anywhere else the move has cleared it.
fn Trail.other_slope_at_corner(self, point: Vector, move: Segment, slope: Segment) -> Wall? {
  if not meets_at_an_end(slope, move) { return none }

  other = (try @first_contact(Segment { from: point, to: move.to })).wall
  if other.surface is :ground and other.can_be_hit_from(move.from) { other } else { none }
}

// Takes a move that crosses the slope from its open-air side, and judges to the nearest unit.
fn meets_at_an_end(slope: Segment, move: Segment) -> Bool {
  before = slope.side(move.from)
  point = move.point_at(before, before - slope.side(move.to))
  point == slope.from or point == slope.to
}

fn Trail.is_blocked(self, move: Segment) -> Bool { @walls.any(wall => move.touches(wall.line)) }

// A move that clips a corner goes in by one slope and out by the other, which it doesn't hit. If
// two walls that can be hit tie, the earlier one in the list is.
fn Trail.first_contact(self, move: Segment) -> Contact? {
  claim if result is none {
    every wall in @walls { never_meet(move, wall.line) }
  }

  claim if result is some(contact) { 0 <= contact.part <= whole }
  claim if result is some(contact) { @walls.has(contact.wall) and move.touches(contact.wall.line) }
  claim if result is some(contact) and contact.wall.surface is :ground {
    runs_into(contact.wall.line, move, move.from)
  }

  var first: Contact? = none, is_clear = true
  for wall in @walls {
    invariant if first is some(contact) {
      @walls.has(contact.wall) and move.touches(contact.wall.line)
    }

    invariant if first is some(contact) and contact.wall.surface is :ground {
      runs_into(contact.wall.line, move, move.from)
    }

    if not move.touches(wall.line) { continue }
    is_clear = false
    if not wall.can_be_hit_from(move.from) { continue }
    part = part_before(wall.line, move)
    if first is some(earlier) and earlier.part <= part { continue }
    first = Contact { wall, part }
  }

  if is_clear { return none }
  first else panic("a move from the open air can't come out of the ground without going in")
}

// How much of a move comes before a wall that it touches.
fn part_before(line: Segment, move: Segment) -> Int {
  claim if move.touches(line) { 0 <= result <= whole }

  before = line.side(move.from)
  after = line.side(move.to)
  if before != after { return whole * before / (before - after) }

  // The move is along the wall's own line, so it meets the nearer end.
  if move.from == move.to { return 0 }
  nearer = min(line.from.minus(move.from).length(), line.to.minus(move.from).length())
  min(whole * nearer / move.to.minus(move.from).length(), whole)
}
