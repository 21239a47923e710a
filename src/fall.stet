// Traces a fall, one tick at a time.
part fall_rules

import ./board { Board, column_width, columns }
import ./condition { Peel, Zone, meter_per_second, ticks_per_second }
import ./geometry { Segment, Vector, exact_side, is_part_of_step, keeps_its_side, meter }
import ./hit { Hit }
import ./mountain { Mountain, touches_reach }
import ./rest { Rest, Stay }
import ./snapshot { Snapshot }
import ./trail { Trail, stays_clear, whole }
import ./wall { Wall, walls_of }
import ./wedge { Wedge }

pub const max_bruises = 3
pub const max_ticks = 120 * ticks_per_second

// The speed gained in each tick, for 10 meters a second in each second.
const gravity = 10 * meter_per_second / ticks_per_second
const slip = Vector { x: 2 * meter_per_second, y: 0 }

// An orange in a crack could bounce without end in one tick, so after this many hits it's wedged,
// and loses all its speed. If it kept that speed, gravity would add to it while it lay still.
const max_hits_per_tick = 8

pub type Ending = caught | squashed | stopped | left_the_mountain | out_of_time

// There's a snapshot of the start, and one for each tick.
pub type Fall {
  pub readonly ending: Ending,
  pub readonly bruises: Int,
  pub readonly last: Snapshot,
  pub readonly snapshots: List<Snapshot>,
  pub readonly hits: List<Hit>,
  pub readonly wedges: List<Wedge>,
  pub readonly path: List<Vector>,
}
  // The snapshots, which are what the player is shown, follow the path in order from end to end.
  claim follows_path(@snapshots, @path)
  claim @snapshots.last() == @last and @last.path_index == @path.size - 1

  // Only gravity and these hits change the orange's speed, and only its speed moves it.
  claim @snapshots[0].hit_count == 0 and @last.hit_count == @hits.size
  claim follows_hits(@snapshots, @hits)

  // Each wedge follows a tick's eighth hit, and takes the speed that this hit left.
  claim @snapshots[0].wedge_count == 0 and @last.wedge_count == @wedges.size
  claim fits_wedges(@snapshots, @hits, @wedges)

  // Every bruise comes from a hit or a wedge, and the fourth squashes the orange.
  claim @bruises == @hits.sum(touch => touch.bruises) + @wedges.sum(wedge => wedge.bruises)
  claim (@ending == :squashed) == (@bruises > 3)

  // A drop is only lost in another way for a reason that the snapshots show.
  claim if @ending == :stopped {
    has_rested_in_one_condition(@snapshots, 60) or has_rested_in_any_condition(@snapshots, 200)
  }
  claim if @ending == :left_the_mountain { not is_in_picture(@last) }
  claim @last.tick <= 2400 and if @ending == :out_of_time { @last.tick == 2400 }

Fall is Equal

pub fn trace(mountain: Mountain, boards: [Board]) -> Fall uses nothing {
  // The path runs from the picnic to the landing place, and never meets a board or the ground.
  claim result.path.first() == mountain.start() and result.path.last() == result.last.position
  claim every plank in boards { stays_clear(result.path, plank.line()) }
  claim every slope in mountain.slopes() { stays_clear(result.path, slope) }

  // Its condition starts as the picnic's zone gives it, and follows the zones that it's in.
  claim follows_zones(result.snapshots, mountain)

  // Every hit is on one of these boards, or on the ground.
  claim every touch in result.hits { touch.wall.is_among(boards, mountain.slopes()) }

  // A win is an orange whose path touches the child's reach, and that isn't squashed.
  claim (result.ending == :caught)
    == (result.bruises <= 3
      and is_reached_by(result.last.path_index, result.path, mountain.child_feet()))

  // The fall ends with the first tick that leaves the orange in reach, or out of the picture, and
  // with the first move that touches the reach.
  claim stays_in_play(result.snapshots, result.path, mountain)
  claim ends_on_reaching(result.path, result.hits, mountain.child_feet())

  // Every wedge counts, unless the eighth hit has already ended the fall.
  claim result.counts_every_wedge(mountain.child_feet())

  claim terminates

  // A tie between two boards goes to the earlier, which mustn't depend on which was set first.
  trace_in_order(mountain, boards.sorted())
}

pub proof fn order_is_ignored(mountain: Mountain, some_order: [Board], other_order: [Board]) {
  require is_permutation(some_order, other_order)
  claim if trace(mountain, some_order) returns first {
    if trace(mountain, other_order) returns second { first == second }
  }

  prove some_order.sorted() == other_order.sorted()
}

// This is apart from trace so that order_is_ignored can see that only the sorted boards matter.
fn trace_in_order(mountain: Mountain, boards: [Board]) -> Fall {
  var orange = Orange.new(mountain, boards)
  var snapshots: List<Snapshot> = [orange.snapshot()]
  while orange.ending(mountain) is none {
    // The path starts at the picnic, and the snapshots follow it.
    invariant orange.trail.path.first() == mountain.start()
    invariant snapshots.last() == orange.snapshot() and follows_path(snapshots, orange.trail.path)

    // Only gravity and hits change the speed, and each hit is on a board or the ground.
    invariant follows_hits(snapshots, orange.hits)
    invariant every touch in orange.hits { touch.wall.is_among(boards, mountain.slopes()) }

    // Conditions follow the zones.
    invariant follows_zones(snapshots, mountain)

    // Eight hits in a tick make a wedge, and nothing else does.
    invariant fits_wedges(snapshots, orange.hits, orange.wedges)
    invariant orange.has_counted_every_wedge(snapshots, mountain.child_feet())

    // The fall ends as soon as it should, and only for a reason that the snapshots show.
    invariant stays_in_play(snapshots, orange.trail.path, mountain)
    invariant ends_on_reaching(orange.trail.path, orange.hits, mountain.child_feet())
    invariant orange.tick <= 2400 and shows_rest(snapshots, orange.rest)

    orange.pass_tick(mountain)
    snapshots.push(orange.snapshot())
  }

  Fall {
    ending: orange.ending(mountain) else never,
    bruises: orange.bruises,
    last: orange.snapshot(),
    snapshots,
    hits: orange.hits,
    wedges: orange.wedges,
    path: orange.trail.path,
  }
}

type Orange {
  trail: Trail,
  velocity: Vector,
  peel: Peel,
  rest: Rest,
  tick: Int = 0,
  bruises: Int = 0,
  hits: List<Hit> = [],
  wedges: List<Wedge> = [],
}
  claim @bruises == @hits.sum(touch => touch.bruises) + @wedges.sum(wedge => wedge.bruises)
  claim every touch in @hits { touch.before.path_index < @trail.path.size }

fn Orange.new(mountain: Mountain, boards: [Board]) -> Orange {
  start = mountain.start()
  Orange {
    trail: Trail.new(walls_of(boards, mountain.slopes()), start),
    velocity: slip,
    peel: Peel { condition: mountain.zone_at(start.x).condition },
    rest: Rest.new(start),
  }
}

fn Orange.snapshot(self) -> Snapshot {
  Snapshot {
    tick: @tick,
    position: @trail.position(),
    velocity: @velocity,
    condition: @peel.condition,
    ticks_away: @peel.ticks_away,
    path_index: @trail.path.size - 1,
    hit_count: @hits.size,
    wedge_count: @wedges.size,
  }
}

// An ending that can come in the middle of a tick.
fn Orange.sudden_ending(self, mountain: Mountain) -> Ending? {
  if @bruises > max_bruises { return :squashed }
  if mountain.comes_in_reach(@trail.last_move()) { return :caught }
  if not (0 <= @trail.position().x < columns * column_width) { return :left_the_mountain }
  none
}

fn Orange.ending(self, mountain: Mountain) -> Ending? {
  if @sudden_ending(mountain) is some(ending) { return ending }
  if @rest.has_stopped() { return :stopped }
  if @tick >= max_ticks { return :out_of_time }
  none
}

fn Orange.pass_tick(edit self, mountain: Mountain) {
  claim @tick == old @tick + 1 and follows_zone((old self).snapshot(), @snapshot(), mountain)
  claim @has_flown_a_tick_from(old self, mountain.child_feet())
  claim @rest
    == (old @rest).after_tick_at(@trail.position(), @peel.condition == old @peel.condition)

  @tick += 1
  earlier_condition = @peel.condition
  @peel = @peel.after_tick_in(mountain.zone_at(@trail.position().x))
  @fly(mountain)
  @rest = @rest.after_tick_at(@trail.position(), @peel.condition == earlier_condition)
}

// Applies one tick's gravity, and moves the orange for that tick, bouncing off whatever it hits.
fn Orange.fly(edit self, mountain: Mountain) {
  claim @tick == old @tick and @peel == old @peel and @rest == old @rest
  claim @has_flown_a_tick_from(old self, mountain.child_feet())

  spec start = @snapshot()
  @velocity.y -= gravity
  earlier_hits = @hits.size
  var time_left = whole, step = @velocity
  for count in 0..max_hits_per_tick {
    // The next step is what's left of this tick, and leads away from any wall that was just hit.
    invariant 0 <= time_left <= whole and @hits.size == start.hit_count + count
    invariant is_part_of_step(Vector { x: 0, y: 0 }, step, @velocity)
    invariant if count == 0 {
      step == @velocity and @trail.path == old @trail.path
    } else {
      latest = @hits[@hits.size - 1]
      @trail.position() == latest.before.position
        and keeps_its_side(latest.wall.line, latest.before.position, step)
    }

    // One wall alone can't wedge the orange.
    invariant every i in start.hit_count + 1..@hits.size { can_follow(@hits[i - 1], @hits[i]) }

    // Only gravity and hits change the speed.
    invariant flies_on(start, @hits, @hits.size, @snapshot())
    invariant every i in start.hit_count..@hits.size {
      at = @hits[i].before
      at.tick == @tick and at.condition == @peel.condition and flies_on(start, @hits, i, at)
    }

    // It doesn't fly on once it has touched the child's reach.
    invariant if not is_reached_by(start.path_index, old @trail.path, mountain.child_feet()) {
      not is_reached_by(@trail.path.size - 1, @trail.path, mountain.child_feet())
    }

    contact = @trail.advance(step) else break
    @bounce_off(contact.wall)
    time_left -= time_left * contact.part / whole
    step = @hits[@hits.size - 1].onward(time_left, whole)
    if @sudden_ending(mountain) is not none { break }
  }

  if @hits.size - earlier_hits == max_hits_per_tick { @get_wedged(mountain) }
}

// The wedge doesn't count if the last hit has already ended the fall.
fn Orange.get_wedged(edit self, mountain: Mountain) {
  if @sudden_ending(mountain) is none {
    wedge = Wedge.new(@snapshot())
    @wedges.push(wedge)
    @bruises += wedge.bruises
  }

  @velocity = Vector { x: 0, y: 0 }
}

fn Orange.bounce_off(edit self, wall: Wall) {
  proved require if wall.surface is :ground { exact_side(wall.line, @trail.position()) > 0 }

  touch = Hit.new(@snapshot(), wall)
  @hits.push(touch)
  @bruises += touch.bruises
  @velocity = touch.after
}
