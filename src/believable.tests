// What any fall has to be like, for the tests of whole falls.
import ./board { Board }
import ./fall { Fall }
import ./geometry { Segment, Vector, meter }
import ./hit { Hit }
import ./mountain { Mountain }
import ./report
import ./snapshot { Snapshot }

pub fn expect_believable(land: Mountain, boards: [Board]) {
  traced = fall.trace(land, boards)
  walls = boards.map(piece => piece.line()) + land.slopes()
  expect_order_not_to_matter(land, boards, traced)

  expect_snapshots_to_follow_the_path(traced)
  expect_not_to_cross_a_board(boards, traced)
  expect_to_stay_above_ground(land, traced)
  expect_hits_to_be_close(traced, walls)

  expect_speeds_to_cover_the_distance(traced, walls)
  expect_no_speed_while_lying_still(traced)
  expect_no_energy_from_nowhere(traced)
  expect_not_to_climb_above_the_picnic(land, traced)

  expect_conditions_to_come_from_zones(land, traced)
  expect_bruises_to_add_up(land, boards, traced)

  expect_to_end_on_touching_the_reach(land, traced)
  expect_to_end_at_a_deciding_hit(land, traced)
  expect_not_to_keep_the_player_waiting(traced)
  expect_not_to_stop_in_midair(traced)
}

fn expect_order_not_to_matter(land: Mountain, boards: [Board], traced: Fall) {
  expect traced == fall.trace(land, boards.reversed())
}

fn expect_snapshots_to_follow_the_path(traced: Fall) {
  expect traced.snapshots.map(at => at.path_index).is_sorted()
  for at in traced.snapshots { expect traced.path[at.path_index] == at.position }
}

fn expect_not_to_cross_a_board(boards: [Board], traced: Fall) {
  for i in 1..traced.path.size {
    expect not boards.any(piece => crosses(traced.path[i - 1], traced.path[i], piece.line()))
  }
}

// Works in floats, and shares nothing with the code that it checks.
fn crosses(from: Vector, to: Vector, line: Segment) -> Bool {
  (dx, dy) = (F64(to.x - from.x), F64(to.y - from.y))
  (ex, ey) = (F64(line.to.x - line.from.x), F64(line.to.y - line.from.y))
  (gx, gy) = (F64(line.from.x - from.x), F64(line.from.y - from.y))
  determinant = dx * ey - dy * ex
  determinant != 0.0
    and 0.0 <= (gx * ey - gy * ex) / determinant <= 1.0
    and 0.0 <= (gx * dy - gy * dx) / determinant <= 1.0
}

fn expect_to_stay_above_ground(land: Mountain, traced: Fall) {
  for at in traced.snapshots {
    if 0 <= at.position.x < 72 * meter { expect not land.is_underground(at.position) }
  }

  for touch in traced.hits {
    if touch.wall.surface is :ground { expect touch.wall.line.side(touch.before.position) > 0 }
  }
}

// The orange turns within a millimeter of what it hits, unless it has to back up farther.
fn expect_hits_to_be_close(traced: Fall, walls: [Segment]) {
  for touch in traced.hits {
    gap = gap_at(touch)
    expect gap <= 10.0 or gap <= F64(touch.speed) * time_lost(touch, walls)
  }
}

// How far short of its wall the orange turned.
pub fn gap_at(touch: Hit) -> F64 { distance_to(touch.wall.line, touch.before.position) }

fn distance_to(wall: Segment, point: Vector) -> F64 {
  span = wall.to.minus(wall.from)
  if span.dot(point.minus(wall.from)) <= 0 { return distance(point, wall.from) }
  if span.dot(point.minus(wall.to)) >= 0 { return distance(point, wall.to) }
  F64(wall.side(point).abs()) / distance(wall.from, wall.to)
}

fn distance(a: Vector, b: Vector) -> F64 { F64(a.minus(b).dot(a.minus(b))).sqrt() }

// At a hit, the orange backs up along its move until it's a unit or two clear of every wall. This
// is at most what part of a tick that takes, which is more the slower it was closing on any of
// them.
fn time_lost(touch: Hit, walls: [Segment]) -> F64 {
  var closing = touch.speed
  for wall in walls {
    if wall == touch.wall.line or distance_to(wall, touch.before.position) > 2.0 { continue }
    sideways = wall.side(wall.from.plus(touch.before.velocity)).abs()
    closing = min(closing, sideways / wall.to.minus(wall.from).length())
  }

  4.0 / F64(max(closing, 1))
}

// Each tick lasts one tick: the time that isn't spent getting to its hits is spent at the speed
// that's shown. Only being wedged, or the end of the fall, cuts a tick short.
fn expect_speeds_to_cover_the_distance(traced: Fall, walls: [Segment]) {
  for i in 1..traced.snapshots.size - 1 {
    (start, end) = (traced.snapshots[i - 1], traced.snapshots[i])
    var at = start.position, time_left = 1.0, doubt = 0.0
    for touch in traced.hits[start.hit_count..end.hit_count] {
      time_left -= distance(at, touch.before.position) / F64(max(touch.before.velocity.length(), 1))
      at = touch.before.position
      doubt += 0.001 + time_lost(touch, walls)
    }

    last_hit = traced.hits[start.hit_count..end.hit_count].last()
    rounding = if last_hit is some(touch) and barely_clears(touch, time_left) { 1.0 } else { 0.5 }
    for (moved, speed) in [
      (end.position.x - at.x, end.velocity.x),
      (end.position.y - at.y, end.velocity.y),
    ] {
      expect (F64(moved) - F64(speed) * time_left).abs() <= rounding + F64(speed.abs()) * doubt
    }
  }
}

// The move after this hit gains less than a unit on its wall, so the nearest whole numbers might
// point back into it. Such a move is rounded away from the wall instead.
fn barely_clears(touch: Hit, time_left: F64) -> Bool {
  wall = touch.wall.line
  F64(wall.side(wall.from.plus(touch.after)).abs()) * time_left < distance(wall.from, wall.to)
}

// Five snapshots are enough to tell lying still from the top of a hop, or a ricochet in a corner.
fn expect_no_speed_while_lying_still(traced: Fall) {
  for i in 2..traced.snapshots.size - 2 {
    here = traced.snapshots[i]
    around = traced.snapshots[i - 2..i + 3]
    if around.all(other => other.position.minus(here.position).length() <= meter / 1000) {
      expect here.velocity.length() <= 50  // A tenth of a meter a second.
    }
  }
}

// Each tick is held to the least energy that the orange has had so far, and not just to the
// picnic's.
fn expect_no_energy_from_nowhere(traced: Fall) {
  var least = energy(traced.snapshots[0])
  for at in traced.snapshots {
    expect at.position.y <= least + meter / 100

    // A hit in the middle of a tick is off by part of that tick's gravity. The last tick can be cut
    // short, and is then off by more.
    if at != traced.last { expect energy(at) <= least + meter / 10 }
    least = min(least, energy(at))
  }
}

// The height that the orange would reach if all of its speed went into climbing. Gravity acts a
// whole tick at a time, so it's the speed half a tick later that keeps this constant in flight.
fn energy(at: Snapshot) -> Int {
  speed = at.velocity.minus(Vector { x: 0, y: 125 })
  at.position.y + speed.dot(speed) / (2 * 250)
}

// It slips off at 2 m/s, which is enough to climb 20 cm.
fn expect_not_to_climb_above_the_picnic(land: Mountain, traced: Fall) {
  for at in traced.snapshots { expect at.position.y <= land.start().y + meter / 5 }
}

// Looks back at where the orange has been, and not at its own count of the ticks.
fn expect_conditions_to_come_from_zones(land: Mountain, traced: Fall) {
  causes = traced.snapshots[..traced.last.tick].map(at => land.zone_at(at.position.x).condition)
  for i in 1..traced.snapshots.size {
    (earlier, now) = (traced.snapshots[i - 1].condition, traced.snapshots[i].condition)
    expect causes[..i].last_items(41).has(now)
    if now != earlier {
      expect now == causes[i - 1] and not causes[..i].last_items(21).has(earlier)
    }
  }
}

// Works out the bruises from the speeds alone: each hit's, and whatever a tick loses after its
// hits.
pub fn expect_bruises_to_add_up(land: Mountain, boards: [Board], traced: Fall) {
  var bruises = 0, wedge_speeds = List<Int>()
  for i in 1..traced.snapshots.size {
    (start, end) = (traced.snapshots[i - 1], traced.snapshots[i])
    firmness = [15, 12, 8][Int(end.condition)]
    hits = traced.hits[start.hit_count..end.hit_count]
    expect bruises <= 3
    bruises += hits.sum(touch => touch.speed / 500 / firmness)

    lost = distance(hits.last()?.after else continue, end.velocity) / 500.0
    speed = lost.floor().to_int() else panic("a speed is finite")
    is_over = bruises > 3
      or comes_in_reach(land.child_feet(), traced.path[max(end.path_index - 1, 0)], end.position)
      or not (0 <= end.position.x < 72 * meter)
    if speed >= 1 and not is_over {
      bruises += speed / firmness
      wedge_speeds.push(speed)
    }
  }

  expect traced.bruises == bruises
  expect traced.hits.sum(hit => hit.bruises) + traced.wedges.sum(wedge => wedge.bruises) == bruises
  events = report.story(land, boards, traced).filter(line => line.contains(" s  column "))
  expect events.filter_map(line => number_after(": ", line)).sum() == bruises
  expect events.filter_map(line => number_after("is wedged at ", line)) == wedge_speeds
}

fn number_after(label: Str, line: Str) -> Int? {
  (_, rest) = line.cut_text(label)
  (try rest).cut(' ').0.to_int()
}

pub fn expect_to_end_on_touching_the_reach(land: Mountain, traced: Fall) {
  path = traced.path
  var is_reached = false
  for i, point in path {
    expect not is_reached
    is_reached = comes_in_reach(land.child_feet(), path[max(i - 1, 0)], point)
  }

  expect (traced.ending == :caught) == (is_reached and traced.bruises <= 3)
  if is_reached {
    expect traced.hits.count(touch => touch.before.path_index == path.size - 1) <= 1
  }
}

// Cuts off what's beyond each edge of the reach, and sees whether any of the move is left. Works in
// floats, and shares nothing with the code that it checks.
fn comes_in_reach(feet: Vector, from: Vector, to: Vector) -> Bool {
  (a, b) = (from.minus(feet), to.minus(feet))
  var first = 0.0, last = 1.0
  for (start, end, edge) in [(a.x, b.x, 20_000), (-a.x, -b.x, 20_000), (a.y, b.y, 30_000)] {
    if start > edge and end > edge { return false }
    if start > edge { first = max(first, F64(edge - start) / F64(end - start)) }
    if end > edge { last = min(last, F64(edge - start) / F64(end - start)) }
  }

  first <= last
}

// A hit in the child's reach, or a fourth bruise, ends the fall there and then.
fn expect_to_end_at_a_deciding_hit(land: Mountain, traced: Fall) {
  var bruises = 0
  for i, touch in traced.hits {
    bruises += touch.bruises
    if bruises > 3 or land.is_in_reach(touch.before.position) {
      expect i == traced.hits.size - 1 and touch.before.position == traced.last.position
    }
  }
}

// Time doesn't run out, and the orange never lies quite still for more than three seconds.
fn expect_not_to_keep_the_player_waiting(traced: Fall) {
  expect traced.ending != :out_of_time
  for run in traced.snapshots.chunks_by(at => (at.position, at.condition)) { expect run.size <= 61 }
}

fn expect_not_to_stop_in_midair(traced: Fall) {
  if traced.ending == :stopped {
    expect traced.hits.any(hit => hit.before.tick > traced.last.tick - 10)
  }
}
