// Traces a fall, one tick at a time.
part fall_orange, fall_rules

import ./board { Board, column_width, columns }
import ./condition { Peel, Zone, meter_per_second, ticks_per_second }
import ./geometry { Segment, Vector, exact_side, is_part_of_step, keeps_its_side, meter }
import ./hit { Hit }
import ./mountain { Mountain, touches_reach }
import ./rest { Rest, Stay }
import ./snapshot { Snapshot }
import ./trail { Trail, stays_clear, whole }
import ./wall { Wall, walls_of }
import ./wedge { Wedge }

pub const max_bruises = 3
pub const max_ticks = 120 * ticks_per_second

pub type Ending = caught | squashed | stopped | left_the_mountain | out_of_time

// There's a snapshot of the start, and one for each tick.
pub type Fall {
  pub readonly ending: Ending,
  pub readonly bruises: Int,
  pub readonly last: Snapshot,
  pub readonly snapshots: List<Snapshot>,
  pub readonly hits: List<Hit>,
  pub readonly wedges: List<Wedge>,
  pub readonly path: List<Vector>,
}
  // The snapshots, which are what the player is shown, follow the path in order from end to end.
  claim follows_path(@snapshots, @path)
  claim @snapshots.last() == @last and @last.path_index == @path.size - 1

  // Only gravity and these hits change the orange's speed, and only its speed moves it.
  claim @snapshots[0].hit_count == 0 and @last.hit_count == @hits.size
  claim follows_hits(@snapshots, @hits)

  // Each wedge follows a tick's eighth hit, and takes the speed that this hit left.
  claim @snapshots[0].wedge_count == 0 and @last.wedge_count == @wedges.size
  claim fits_wedges(@snapshots, @hits, @wedges)

  // Every bruise comes from a hit or a wedge, and the fourth squashes the orange.
  claim @bruises == @hits.sum(touch => touch.bruises) + @wedges.sum(wedge => wedge.bruises)
  claim (@ending == :squashed) == (@bruises > 3)

  // A drop is only lost in another way for a reason that the snapshots show.
  claim if @ending == :stopped {
    has_rested_in_one_condition(@snapshots, 60) or has_rested_in_any_condition(@snapshots, 200)
  }
  claim if @ending == :left_the_mountain { not is_in_picture(@last) }
  claim @last.tick <= 2400 and if @ending == :out_of_time { @last.tick == 2400 }

Fall is Equal

pub fn trace(mountain: Mountain, boards: [Board]) -> Fall uses nothing {
  // The path runs from the picnic to the landing place, and never meets a board or the ground.
  claim result.path.first() == mountain.start() and result.path.last() == result.last.position
  claim every plank in boards { stays_clear(result.path, plank.line()) }
  claim every slope in mountain.slopes() { stays_clear(result.path, slope) }

  // Its condition starts as the picnic's zone gives it, and follows the zones that it's in.
  claim follows_zones(result.snapshots, mountain)

  // Every hit is on one of these boards, or on the ground.
  claim every touch in result.hits { touch.wall.is_among(boards, mountain.slopes()) }

  // A win is an orange whose path touches the child's reach, and that isn't squashed.
  claim (result.ending == :caught)
    == (result.bruises <= 3
      and is_reached_by(result.last.path_index, result.path, mountain.child_feet()))

  // The fall ends with the first tick that leaves the orange in reach, or out of the picture, and
  // with the first move that touches the reach.
  claim stays_in_play(result.snapshots, result.path, mountain)
  claim ends_on_reaching(result.path, result.hits, mountain.child_feet())

  // Every wedge counts, unless the eighth hit has already ended the fall.
  claim result.counts_every_wedge(mountain.child_feet())

  claim terminates

  // A tie between two boards goes to the earlier, which mustn't depend on which was set first.
  trace_in_order(mountain, boards.sorted())
}

pub proof fn order_is_ignored(mountain: Mountain, some_order: [Board], other_order: [Board]) {
  require is_permutation(some_order, other_order)
  claim if trace(mountain, some_order) returns first {
    if trace(mountain, other_order) returns second { first == second }
  }

  prove some_order.sorted() == other_order.sorted()
}

// This is apart from trace so that order_is_ignored can see that only the sorted boards matter.
fn trace_in_order(mountain: Mountain, boards: [Board]) -> Fall {
  var orange = Orange.new(mountain, boards)
  var snapshots: List<Snapshot> = [orange.snapshot()]
  while orange.ending(mountain) is none {
    // The path starts at the picnic, and the snapshots follow it.
    invariant orange.trail.path.first() == mountain.start()
    invariant snapshots.last() == orange.snapshot() and follows_path(snapshots, orange.trail.path)

    // Only gravity and hits change the speed, and each hit is on a board or the ground.
    invariant follows_hits(snapshots, orange.hits)
    invariant every touch in orange.hits { touch.wall.is_among(boards, mountain.slopes()) }

    // Conditions follow the zones.
    invariant follows_zones(snapshots, mountain)

    // Eight hits in a tick make a wedge, and nothing else does.
    invariant fits_wedges(snapshots, orange.hits, orange.wedges)
    invariant orange.has_counted_every_wedge(snapshots, mountain.child_feet())

    // The fall ends as soon as it should, and only for a reason that the snapshots show.
    invariant stays_in_play(snapshots, orange.trail.path, mountain)
    invariant ends_on_reaching(orange.trail.path, orange.hits, mountain.child_feet())
    invariant orange.tick <= 2400 and shows_rest(snapshots, orange.rest)

    orange.pass_tick(mountain)
    snapshots.push(orange.snapshot())
  }

  Fall {
    ending: orange.ending(mountain) else never,
    bruises: orange.bruises,
    last: orange.snapshot(),
    snapshots,
    hits: orange.hits,
    wedges: orange.wedges,
    path: orange.trail.path,
  }
}
