// The terms in which a fall's claims are stated. The numbers are written out again here, so that a
// slip in one of the code's constants fails the proof.
part of fall

spec fn follows_path(snapshots: [Snapshot], path: [Vector]) -> Bool {
  snapshots.size > 0
    and snapshots[0].path_index == 0
    and every i, at in snapshots { at.tick == i and path.get(at.path_index) == at.position }
    and every i in 1..snapshots.size { snapshots[i - 1].path_index <= snapshots[i].path_index }
}

// All that one tick's flight does to the orange.
spec fn Orange.has_flown_a_tick_from(self, earlier: Orange, feet: Vector) -> Bool {
  (start, end) = (earlier.snapshot(), @snapshot())
  keeps_its_past = @trail.walls == earlier.trail.walls
    and earlier.trail.path.is_prefix_of(@trail.path)
    and earlier.hits.is_prefix_of(@hits)
    and earlier.wedges.is_prefix_of(@wedges)
  hits_only_walls = every touch in @hits { earlier.hits.has(touch) or @trail.walls.has(touch.wall) }
  ends_in_time = if not is_reached_by(start.path_index, earlier.trail.path, feet) {
    ends_on_reaching(@trail.path, @hits, feet) and @has_counted_its_wedge(start, feet)
  }

  keeps_its_past
    and hits_only_walls
    and is_tick(start, end, @hits)
    and fits_its_wedge(start, end, @hits, @wedges)
    and ends_in_time
}

spec fn follows_hits(snapshots: [Snapshot], hits: [Hit]) -> Bool {
  every i in 1..snapshots.size { is_tick(snapshots[i - 1], snapshots[i], hits) }
}

spec fn is_tick(start: Snapshot, end: Snapshot, hits: [Hit]) -> Bool {
  count = end.hit_count - start.hit_count
  if not (0 <= count <= 8 and end.hit_count <= hits.size) { return false }

  hits_follow_on = every i in start.hit_count..end.hit_count {
    at = hits[i].before
    at.tick == end.tick
      and at.condition == end.condition
      and flies_on(start, hits, i, at)
      and if i > start.hit_count { can_follow(hits[i - 1], hits[i]) }
  }

  if count == 0 {
    flies_on(start, hits, end.hit_count, end)
      and end.position.x == start.position.x + end.velocity.x
      and end.position.y == start.position.y + end.velocity.y
      and end.path_index == start.path_index + 1
  } else if count < 8 {
    hits_follow_on and flies_on(start, hits, end.hit_count, end)
  } else {
    hits_follow_on
      and end.position == hits[end.hit_count - 1].before.position
      and end.velocity == Vector { x: 0, y: 0 }
  }
}

// The orange has come to `at` from the latest of the first `count` hits, or from the start of the
// tick if that's later. Gravity adds half a meter a second as a tick starts.
spec fn flies_on(start: Snapshot, hits: [Hit], count: Int, at: Snapshot) -> Bool {
  if start.hit_count < count <= hits.size {
    latest = hits[count - 1]
    at.velocity == latest.after
      and is_part_of_step(latest.before.position, at.position, at.velocity)
  } else {
    at.velocity.x == start.velocity.x
      and at.velocity.y == start.velocity.y - 250
      and is_part_of_step(start.position, at.position, at.velocity)
  }
}

// A bounce takes the orange clear of its wall, so it takes two walls to wedge it. This leaves out a
// hit from exactly in line with the wall, which is on its tip.
spec fn can_follow(earlier: Hit, later: Hit) -> Bool {
  later.wall.line != earlier.wall.line
    or exact_side(earlier.wall.line, earlier.before.position) == 0
}

spec fn fits_wedges(snapshots: [Snapshot], hits: [Hit], wedges: [Wedge]) -> Bool {
  every i in 1..snapshots.size { fits_its_wedge(snapshots[i - 1], snapshots[i], hits, wedges) }
}

// A tick has at most one wedge, which takes all the speed that its eighth hit left.
spec fn fits_its_wedge(start: Snapshot, end: Snapshot, hits: [Hit], wedges: [Wedge]) -> Bool {
  if end.wedge_count == start.wedge_count { return true }

  wedge = wedges.get(start.wedge_count) else return false
  eighth = hits.get(start.hit_count + 7) else return false
  end.wedge_count == start.wedge_count + 1
    and end.hit_count == start.hit_count + 8
    and wedge.before.velocity == eighth.after
    and wedge.before.tick == end.tick
    and wedge.before.position == end.position
    and wedge.before.condition == end.condition
}

spec fn counts_its_wedge(start: Snapshot, end: Snapshot) -> Bool {
  if end.hit_count == start.hit_count + 8 { end.wedge_count == start.wedge_count + 1 }
}

// A wedge is left out exactly if the orange was already caught, lost or squashed. `bruises` and
// `is_reached` are as the tick ends.
spec fn counts_its_wedge_unless_over(
  start: Snapshot,
  end: Snapshot,
  wedges: [Wedge],
  bruises: Int,
  is_reached: Bool,
) -> Bool {
  is_gone = is_reached or not is_in_picture(end)
  if wedges.get(start.wedge_count) is some(wedge) {
    return not is_gone and bruises - wedge.bruises <= 3
  }

  counts_its_wedge(start, end) or is_gone or bruises > 3
}

spec fn Orange.has_counted_its_wedge(self, start: Snapshot, feet: Vector) -> Bool {
  is_reached = is_reached_by(@trail.path.size - 1, @trail.path, feet)
  counts_its_wedge_unless_over(start, @snapshot(), @wedges, @bruises, is_reached)
}

spec fn Orange.has_counted_every_wedge(self, snapshots: [Snapshot], feet: Vector) -> Bool {
  start = snapshots.get(@tick - 1) else return @wedges.is_empty()
  @has_counted_its_wedge(start, feet)
    and every i in 1..@tick { counts_its_wedge(snapshots[i - 1], snapshots[i]) }
}

spec fn Fall.counts_every_wedge(self, feet: Vector) -> Bool {
  start = @snapshots.get(@last.tick - 1) else return @wedges.is_empty()
  is_reached = is_reached_by(@last.path_index, @path, feet)
  counts_its_wedge_unless_over(start, @last, @wedges, @bruises, is_reached)
    and every i in 1..@last.tick { counts_its_wedge(@snapshots[i - 1], @snapshots[i]) }
}

spec fn follows_zones(snapshots: [Snapshot], mountain: Mountain) -> Bool {
  start = snapshots.first() else return false
  start.ticks_away == 0
    and any zone: Zone {
      mountain.is_zone_at(start.position.x, zone) and start.condition == zone.condition
    }
    and every i in 1..snapshots.size { follows_zone(snapshots[i - 1], snapshots[i], mountain) }
}

// In a tick, the orange counts as being in the zone where it started that tick. The conditions
// linger for 1.5, 2 and 1 seconds.
spec fn follows_zone(start: Snapshot, end: Snapshot, mountain: Mountain) -> Bool {
  linger = match start.condition {
    :frozen => 30
    :wet => 40
    :warm => 20
  }

  any zone: Zone {
    mountain.is_zone_at(start.position.x, zone)
      and if zone.condition != start.condition and start.ticks_away < linger {
        end.condition == start.condition and end.ticks_away == start.ticks_away + 1
      } else {
        end.condition == zone.condition and end.ticks_away == 0
      }
  }
}

// The path has touched the child's reach by the time that it gets to its point at `index`.
spec fn is_reached_by(index: Int, path: [Vector], feet: Vector) -> Bool {
  any i in 0..min(index + 1, path.size) {
    touches_reach(Segment { from: path[max(i - 1, 0)], to: path[i] }, feet)
  }
}

// Until the last tick, the orange is in the picture, and neither it nor its path has been in reach.
spec fn stays_in_play(snapshots: [Snapshot], path: [Vector], mountain: Mountain) -> Bool {
  every i in 0..snapshots.size - 1 {
    is_in_picture(snapshots[i])
      and not mountain.is_in_reach(snapshots[i].position)
      and not is_reached_by(snapshots[i].path_index, path, mountain.child_feet())
  }
}

// Only the last move may touch the reach, and then only the hit that ends that move may follow it.
spec fn ends_on_reaching(path: [Vector], hits: [Hit], feet: Vector) -> Bool {
  not is_reached_by(path.size - 2, path, feet)
    and if is_reached_by(path.size - 1, path, feet) {
      every i in 0..hits.size - 1 { hits[i].before.path_index < path.size - 1 }
    }
}

spec fn is_in_picture(at: Snapshot) -> Bool { 0 <= at.position.x < 72 * meter }

// For this many ticks, the orange has stayed within 5 cm each way of where it was before them.
spec fn has_rested_in_any_condition(snapshots: [Snapshot], ticks: Int) -> Bool {
  first = snapshots.size - 1 - ticks
  0 <= first < snapshots.size and every i in first..snapshots.size {
    is_near(snapshots[i].position, snapshots[first].position)
  }
}

spec fn has_rested_in_one_condition(snapshots: [Snapshot], ticks: Int) -> Bool {
  first = snapshots.size - 1 - ticks
  has_rested_in_any_condition(snapshots, ticks)
    and every i in first..snapshots.size { snapshots[i].condition == snapshots[first].condition }
}

// The snapshots bear out both of the orange's own counts, and neither is past its limit.
spec fn shows_rest(snapshots: [Snapshot], counts: Rest) -> Bool {
  Rest { in_one_condition, in_any_condition } = counts
  in_one_condition.ticks <= 60
    and in_any_condition.ticks <= 200
    and has_rested_in_one_condition(snapshots, in_one_condition.ticks)
    and has_rested_in_any_condition(snapshots, in_any_condition.ticks)
    and shows_start_of(snapshots, in_one_condition)
    and shows_start_of(snapshots, in_any_condition)
}

spec fn shows_start_of(snapshots: [Snapshot], stay: Stay) -> Bool {
  snapshots.get(snapshots.size - 1 - stay.ticks)?.position == stay.spot
}

spec fn is_near(a: Vector, b: Vector) -> Bool {
  -500 <= a.x - b.x <= 500 and -500 <= a.y - b.y <= 500
}
