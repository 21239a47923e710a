// The orange's path among walls, which are the boards and the ground. Only this module can extend a
// path, so its claim covers every move that the orange makes.
import ./geometry { Segment, Vector, exact_side, is_part_of_step, keeps_its_side, meet, never_meet }

// Parts of a move, or of a tick, are counted in these.
pub const whole = 10_000

// The walls are the boards, and then the slopes of the ground. A slope has the open air to its
// left.
pub type Trail {
  pub readonly walls: List<Segment>,
  pub readonly board_count: Size,
  pub readonly path: List<Vector>,
}
  claim @path.size > 0
  claim every wall in @walls { stays_clear(@path, wall) }

// No straight piece of the path has a point in common with the wall.
pub spec fn stays_clear(path: [Vector], wall: Segment) -> Bool {
  every i in 1..path.size { never_meet(Segment { from: path[i - 1], to: path[i] }, wall) }
}

// The step starts on the wall's line, or gets as far as that line.
spec fn reaches(wall: Segment, from: Vector, step: Vector) -> Bool {
  exact_side(wall, from) == 0 or not keeps_its_side(wall, from, step)
}

// The move starts and turns on the slope's open-air side, and would have gone on to a point of the
// slope itself. The turning point is rounded, so it may be a little off the move's line.
spec fn runs_into(slope: Segment, move: Segment, turning_point: Vector) -> Bool {
  exact_side(slope, move.from) > 0
    and exact_side(slope, turning_point) > 0
    and (meet(move, slope) or meet(Segment { from: turning_point, to: move.to }, slope))
}

// Which wall blocked a move, and what part of the move came before it.
pub data Contact { wall: Size, part: Int }

pub fn Trail.new(boards: [Segment], slopes: [Segment], start: Vector) -> Trail {
  Trail { walls: boards + slopes, board_count: boards.size, path: [start] }
}

pub fn Trail.position(self) -> Vector { @path[@path.size - 1] }

// Before the orange has moved, this is just the point where it starts.
pub fn Trail.last_move(self) -> Segment {
  Segment { from: @path[max(@path.size - 2, 0)], to: @position() }
}

// Moves by `step`, or else to just short of the first wall in the way.
pub fn Trail.advance(edit self, step: Vector) -> Contact? {
  claim @walls == old @walls and @board_count == old @board_count
  claim (old @path).is_prefix_of(@path) and @path.size <= old @path.size + 1
  claim if result is none { @path == old @path + [(old self).position().plus(step)] }
  claim is_part_of_step((old self).position(), @position(), step)
  claim if result is some(contact) { 0 <= contact.part <= whole }

  // A wall can't block a move that stays to one side of it.
  claim if result is some(contact) {
    contact.wall < @walls.size and reaches(@walls[contact.wall], (old self).position(), step)
  }

  // The ground only blocks a move that runs into it from the open air.
  claim if result is some(contact) and contact.wall >= @board_count {
    start = (old self).position()
    runs_into(@walls[contact.wall], Segment { from: start, to: start.plus(step) }, @position())
  }

  from = @position()
  move = Segment { from, to: from.plus(step) }
  contact = @first_contact(move) else {
    @path.push(move.to)
    return none
  }

  // The turning point is rounded, which can put it on or past a wall, so back off until it's
  // clear, and has a wall to hit from there.
  var margin = 1
  while margin < contact.part {
    turning_point = from.plus(step.scaled(contact.part - margin, whole))
    is_clear = @first_contact(Segment { from, to: turning_point }) is none
    if is_clear and @wall_hit_at(turning_point, move, contact.wall) is some(wall) {
      @path.push(turning_point)
      return Contact { wall, part: contact.part }
    }

    margin *= 2
  }

  contact
}

// A board can be hit from anywhere, but a slope only from its open-air side.
fn Trail.can_be_hit(self, wall: Size, from: Vector) -> Bool {
  wall < @board_count or @walls[wall].side(from) > 0
}

// The move meets the wall `met`. Beside a corner, rounding can put its turn in line with that slope
// or behind it, and so over the next slope. At the corner itself, that one fits too. Anywhere else
// the move has cleared it, and has to turn sooner.
fn Trail.wall_hit_at(self, turning_point: Vector, move: Segment, met: Size) -> Size? {
  if @can_be_hit(met, turning_point) { return met }
  if not meets_at_an_end(@walls[met], move) { return none }

  next = (try @first_contact(Segment { from: turning_point, to: move.to })).wall
  if next >= @board_count and @can_be_hit(next, move.from) { next } else { none }
}

// Takes a move that crosses the slope from its open-air side, and judges to the nearest unit.
fn meets_at_an_end(slope: Segment, move: Segment) -> Bool {
  before = slope.side(move.from)
  point = move.from.plus(move.to.minus(move.from).scaled(before, before - slope.side(move.to)))
  point == slope.from or point == slope.to
}

// A move that clips a corner goes in by one slope and out by the other, which it doesn't hit. If
// two walls that can be hit tie, the earlier one in the list is.
fn Trail.first_contact(self, move: Segment) -> Contact? {
  claim if result is none {
    every wall in @walls { never_meet(move, wall) }
  }

  claim if result is some(contact) { 0 <= contact.part <= whole }
  claim if result is some(contact) {
    contact.wall < @walls.size and move.touches(@walls[contact.wall])
  }

  claim if result is some(contact) and contact.wall >= @board_count {
    runs_into(@walls[contact.wall], move, move.from)
  }

  var first: Contact? = none, is_clear = true
  for index, wall in @walls {
    invariant if first is some(contact) and contact.wall >= @board_count {
      contact.wall < @walls.size and runs_into(@walls[contact.wall], move, move.from)
    }

    if not move.touches(wall) { continue }
    is_clear = false
    if not @can_be_hit(index, move.from) { continue }
    part = part_before(wall, move)
    if first is some(earlier) and earlier.part <= part { continue }
    first = Contact { wall: index, part }
  }

  if is_clear { return none }
  first else panic("a move from the open air can't come out of the ground without going in")
}

// How much of a move comes before a wall that it touches.
fn part_before(wall: Segment, move: Segment) -> Int {
  claim if move.touches(wall) { 0 <= result <= whole }

  before = wall.side(move.from)
  after = wall.side(move.to)
  if before != after { return whole * before / (before - after) }

  // The move is along the wall's own line, so it meets the nearer end.
  if move.from == move.to { return 0 }
  nearer = min(wall.from.minus(move.from).length(), wall.to.minus(move.from).length())
  min(whole * nearer / move.to.minus(move.from).length(), whole)
}
