// Traces a fall, one tick at a time.
import ./board { Board, column_width, columns }
import ./condition { Condition, Peel, Split, meter_per_second, ticks_per_second }
import ./geometry { Segment, Vector, meter }
import ./mountain { Mountain }
import ./trail { Trail, stays_clear, whole }

pub const max_bruises = 3
pub const max_ticks = 120 * ticks_per_second

// The speed gained in each tick, for 10 meters a second in each second.
const gravity = 10 * meter_per_second / ticks_per_second
const slip = Vector { x: 2 * meter_per_second, y: 0 }

// An orange that's wedged in a corner could bounce without end in one tick, so it stops dead after
// this many hits. If it kept its speed, gravity would add to that while it lay still.
const max_hits_per_tick = 8

// The least speed at which a moving orange leaves a surface, so that rounding can't turn it back
// in.
const lift = 5

// The orange has stopped once it has stayed near one spot, in one condition, for longer than any
// condition lingers. Until then it might dry or thaw, and move on.
const stopping_distance = meter / 20
const stopping_ticks = 3 * ticks_per_second

// On the very border of two zones, each condition can nudge it into the other zone without end. So
// it has also stopped after this long near one spot, whatever its condition.
const border_stopping_ticks = 10 * ticks_per_second

pub type Ending = caught | squashed | stopped | left_the_mountain | out_of_time

pub data Snapshot { tick: Int, position: Vector, velocity: Vector, condition: Condition }

// A touch of a board, or of the ground if `board` is none. `speed` is at right angles to it.
pub data Hit { before: Snapshot, board: Board?, speed: Int, bruises: Int }

// There's a snapshot of the start, and one for each tick.
pub data Fall {
  ending: Ending,
  bruises: Int,
  last: Snapshot,
  snapshots: List<Snapshot>,
  hits: List<Hit>,
  path: List<Vector>,
}

pub fn trace(mountain: Mountain, boards: [Board]) -> Fall uses nothing {
  // The path runs from the picnic to the landing place, and never meets a board or the ground.
  claim result.path.first() == mountain.start() and result.path.last() == result.last.position
  claim every plank in boards { stays_clear(result.path, plank.line()) }
  claim every slope in mountain.slopes() { stays_clear(result.path, slope) }

  // A win is an orange that's in the child's reach and isn't squashed.
  claim (result.ending == :caught)
    == (result.bruises <= 3 and mountain.is_in_reach(result.last.position))
  claim (result.ending == :squashed) == (result.bruises > 3)
  claim terminates

  // A tie between two boards goes to the earlier, which mustn't depend on which was set first.
  trace_in_order(mountain, boards.sorted())
}

pub proof fn order_is_ignored(mountain: Mountain, some_order: [Board], other_order: [Board]) {
  require is_permutation(some_order, other_order)
  claim if trace(mountain, some_order) returns first {
    if trace(mountain, other_order) returns second { first == second }
  }

  prove some_order.sorted() == other_order.sorted()
}

fn trace_in_order(mountain: Mountain, boards: [Board]) -> Fall {
  var orange = Orange.new(mountain, boards)
  var snapshots: List<Snapshot> = [orange.snapshot()]
  while orange.ending(mountain) is none {
    orange.pass_tick(mountain, boards)
    snapshots.push(orange.snapshot())
  }

  Fall {
    ending: orange.ending(mountain) else never,
    bruises: orange.bruises,
    last: orange.snapshot(),
    snapshots,
    hits: orange.hits,
    path: orange.trail.path,
  }
}

// For how many ticks the orange has stayed near a spot.
data Rest { spot: Vector, ticks: Size = 0 }

fn Rest.after_tick_at(self, position: Vector) -> Rest {
  drift = position.minus(@spot)
  if max(drift.x.abs(), drift.y.abs()) > stopping_distance { return Rest { spot: position } }
  Rest { spot: @spot, ticks: @ticks + 1 }
}

// The trail's walls are the boards, in order, and then the ground.
type Orange {
  trail: Trail,
  velocity: Vector,
  peel: Peel,
  rest: Rest,
  rest_in_condition: Rest,
  tick: Int = 0,
  bruises: Int = 0,
  hits: List<Hit> = [],
}

fn Orange.new(mountain: Mountain, boards: [Board]) -> Orange {
  start = mountain.start()
  Orange {
    trail: Trail.new(boards.map(plank => plank.line()) + mountain.slopes(), start),
    velocity: slip,
    peel: Peel { condition: mountain.zone_at(start.x).condition },
    rest: Rest { spot: start },
    rest_in_condition: Rest { spot: start },
  }
}

fn Orange.snapshot(self) -> Snapshot {
  Snapshot {
    tick: @tick,
    position: @trail.position(),
    velocity: @velocity,
    condition: @peel.condition,
  }
}

// An ending that can come in the middle of a tick.
fn Orange.sudden_ending(self, mountain: Mountain) -> Ending? {
  if @bruises > max_bruises { return :squashed }
  if mountain.is_in_reach(@trail.position()) { return :caught }
  if not (0 <= @trail.position().x < columns * column_width) { return :left_the_mountain }
  none
}

fn Orange.ending(self, mountain: Mountain) -> Ending? {
  if @sudden_ending(mountain) is some(ending) { return ending }
  if @rest_in_condition.ticks >= stopping_ticks { return :stopped }
  if @rest.ticks >= border_stopping_ticks { return :stopped }
  if @tick >= max_ticks { return :out_of_time }
  none
}

fn Orange.pass_tick(edit self, mountain: Mountain, boards: [Board]) {
  @tick += 1
  earlier_condition = @peel.condition
  @peel = @peel.after_tick_in(mountain.zone_at(@trail.position().x))
  @velocity.y -= gravity

  var time_left = whole
  for count in 1..=max_hits_per_tick {
    contact = @trail.advance(@velocity.scaled(time_left, whole)) else break
    @bounce_off(@trail.walls[contact.wall], boards.get(contact.wall))
    time_left -= time_left * contact.part / whole
    if @sudden_ending(mountain) is not none { break }
    if count == max_hits_per_tick { @velocity = Vector { x: 0, y: 0 } }
  }

  @rest = @rest.after_tick_at(@trail.position())
  @rest_in_condition = if @peel.condition == earlier_condition {
    @rest_in_condition.after_tick_at(@trail.position())
  } else {
    Rest { spot: @trail.position() }
  }
}

fn Orange.bounce_off(edit self, wall: Segment, plank: Board?) {
  (outward, along) = axes(wall, @trail.position(), @velocity)
  length = along.length()
  hit = Split {
    across: max(-@velocity.dot(outward) / length, 0),  // A rounded move can graze a wall.
    along: @velocity.dot(along) / length,
  }

  bruises = @peel.condition.bruises_from(hit)
  @hits.push(Hit { before: @snapshot(), board: plank, speed: hit.across, bruises })
  @bruises += bruises

  rebound = @peel.condition.rebound(hit)
  across = if rebound.along == 0 { rebound.across } else { max(rebound.across, lift) }
  @velocity = outward.scaled(across, length).plus(along.scaled(rebound.along, length))
}

// The directions out of a wall toward the orange, and along the wall. Both are as long as the wall.
fn axes(wall: Segment, position: Vector, velocity: Vector) -> (Vector, Vector) {
  span = wall.to.minus(wall.from)
  left = Vector { x: -span.y, y: span.x }
  side = wall.side(position)
  if side != 0 { return (left.scaled(side.sign(), 1), span) }

  // The orange is in line with the wall, so it has run into the tip.
  (span.scaled(if velocity.dot(span) > 0 { -1 } else { 1 }, 1), left)
}
