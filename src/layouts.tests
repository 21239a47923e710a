// Rules for whole falls, tried on generated layouts of the game's own mountains.
import codec
import sha256
import ./board { Board }
import ./fall { Fall }
import ./geometry { Segment, Vector, meter }
import ./hit { Hit }
import ./mountain { Mountain }
import ./picture
import ./puzzles { handmade, puzzles }
import ./report
import ./snapshot { Snapshot }
import ./sweep { every_angle }
import ./wild { wild_puzzles }

type Which = Int where 0 <= it < 300

fn one_of_each_kind(which: Which) -> List<Mountain> {
  [handmade[which % handmade.size].mountain, wild_puzzles[which].mountain]
}

// A board somewhere near the orange's path, since one anywhere else would change nothing.
type Choice {
  when: u8,
  across: Int where -3 <= it <= 3,
  up: Int where -1 <= it <= 1,
  notch: Int where -17 <= it <= 18,
}

fn layout(land: Mountain, choices: [Choice]) -> List<Board> {
  var boards = List<Board>()
  for choice in choices {
    snapshots = fall.trace(land, boards).snapshots
    near = snapshots[Int(choice.when) % snapshots.size].position
    column = board.Column.of(board.column_of(near) + choice.across) else continue
    row = board.Row.of(board.row_of(near) + choice.up) else continue
    candidate = Board(column, row, 5 * choice.notch)
    if land.obstacle_to(candidate) is none { boards.push(candidate) }
  }

  boards
}

// Works in floats, and shares nothing with the code that it checks.
fn crosses(from: Vector, to: Vector, line: Segment) -> Bool {
  (dx, dy) = (F64(to.x - from.x), F64(to.y - from.y))
  (ex, ey) = (F64(line.to.x - line.from.x), F64(line.to.y - line.from.y))
  (gx, gy) = (F64(line.from.x - from.x), F64(line.from.y - from.y))
  determinant = dx * ey - dy * ex
  determinant != 0.0
    and 0.0 <= (gx * ey - gy * ex) / determinant <= 1.0
    and 0.0 <= (gx * dy - gy * dx) / determinant <= 1.0
}

test "any layout gives a believable fall" (which: Which, choices: [Choice; 3]) {
  land = each(one_of_each_kind(which))
  expect_believable(land, layout(land, choices))
}

test "ticks lists every snapshot, in order" (which: Which, choices: [Choice; 3]) {
  land = each(one_of_each_kind(which))
  traced = fall.trace(land, layout(land, choices))
  lines = report.ticks(traced)[2..]
  expect lines.size == traced.snapshots.size
  for i, at in traced.snapshots {
    expect lines[i].words().list().join(" ")
      == "{i} {at.position.x} {at.position.y} {at.velocity.x} {at.velocity.y} {at.condition.name}"
  }
}

test "the picture marks the snapshots' cells, and no others" (which: Which, choices: [Choice; 3]) {
  land = each(one_of_each_kind(which))
  boards = layout(land, choices)
  traced = fall.trace(land, boards)
  bare = picture.draw(land, boards, none)
  drawn = picture.draw(land, boards, traced)

  // The latest snapshot in a cell is the one that shows. One in the top cell of ground shows above
  // it.
  var marks = Map<(Int, Int), u8>()
  for at in traced.snapshots.filter(at => 0 <= at.position.x < 72 * meter) {
    column = at.position.x / meter
    surface = (land.height_at(column * meter + meter / 2) - meter).ceil_div(2 * meter)
    row = at.position.y / (2 * meter)
    marks[(column, if row == surface - 1 { surface } else { row })] = "*~o"[Int(at.condition)]
  }

  for row in 0..22 {
    for column in 0..72 {
      before = bare[21 - row].get(4 + column) else ' '
      after = drawn[21 - row].get(4 + column) else ' '
      if before is ' ' | '#' | '^' | ':' and after is not 'X' | '@' {
        expect after == (marks.get((column, row)) else before)
      }
    }
  }
}

test "whatever is drawn of a fall is within a row of where it was" (
  which: Which,
  choices: [Choice; 3],
) {
  land = each(one_of_each_kind(which))
  expect_drawn_in_place(land, layout(land, choices))
}

// Few generated layouts end at a cliff, so this tries boards all over the part where they stand.
test "a fall beside a steep cliff is drawn within a row of where it was" {
  land = each(handmade).mountain
  for column in 32..56 {
    for row in 1..12 {
      for angle in [-45, 0, 45, 90] {
        piece = Board(column, row, angle)
        if land.obstacle_to(piece) is none { expect_drawn_in_place(land, [piece]) }
      }
    }
  }
}

fn expect_drawn_in_place(land: Mountain, boards: [Board]) {
  traced = fall.trace(land, boards)
  bruising = traced.hits.filter(touch => touch.bruises > 0).map(touch => touch.before)
    + traced.wedges.filter(wedge => wedge.bruises > 0).map(wedge => wedge.before)
  for i, line in picture.draw(land, boards, traced)[..22] {
    for offset, symbol in line.bytes {
      moments: List<Snapshot> = match symbol {
        '*' | '~' | 'o' => traced.snapshots
        'X' => bruising
        '@' => [traced.last]
        else => continue
      }

      expect moments.any(at => {
        at.position.x / meter == offset - 4 and (at.position.y / (2 * meter) - (21 - i)).abs() <= 1
      })
    }
  }
}

test "an orange that's wedged between a board and a cliff shows no speed" {
  boards = [Board(40, 11, 75), Board(15, 16, -45)]
  expect_believable(handmade[1].mountain, boards)
  expect fall.trace(handmade[1].mountain, boards).last.velocity == Vector { x: 0, y: 0 }
}

test "an orange in a narrow crack doesn't gather speed while it lies there" {
  expect_believable(handmade[3].mountain, [Board(40, 3, -45), Board(46, 4, 90)])
}

test "an orange that lands on an open slope as a tick ends rolls on" {
  boards = [Board(24, 15, -30), Board(45, 4, 15)]
  expect fall.trace(handmade[5].mountain, boards).ending == :caught
  expect_believable(handmade[5].mountain, boards)
}

test "an orange that grazes a cliff at 20 m/s isn't wedged on its face" {
  boards = [Board(44, 10, 75), Board(44, 10, -75)]
  expect fall.trace(handmade[1].mountain, boards).snapshots[121].velocity.y < -9000
  expect_believable(handmade[1].mountain, boards)
}

test "an orange that lies on the border of two zones, turning wet and warm by turns, stops" {
  boards = [Board(30, 11, -45), Board(18, 14, -60), Board(21, 14, 60)]
  expect_believable(handmade[4].mountain, boards)

  traced = fall.trace(handmade[4].mountain, boards)
  expect traced.ending == :stopped and traced.last.tick < 20 * 20
  expect traced.snapshots.last_items(61).any(at => at.condition != traced.last.condition)
}

test "an orange that skims the ground into a board turns back a few centimeters short of it" {
  boards = [Board(31, 11, -30), Board(29, 10, 15), Board(13, 16, 60)]
  expect_believable(handmade[4].mountain, boards)

  hits = fall.trace(handmade[4].mountain, boards).hits
  expect hits.all(touch => distance_to(touch.wall.line, touch.before.position) < 300.0)
}

test "a short, slow move after a hit is rounded away from the wall, and not to the nearest" {
  land = wild_puzzles[4].mountain
  boards = [Board(4, 20, 0), Board(4, 20, 0), Board(28, 14, 15)]
  expect_believable(land, boards)

  // It's about 7.9 across and 2.3 up, and 8 and 2 would go into a board that rises at 15 degrees.
  traced = fall.trace(land, boards)
  end = traced.snapshots[75]
  expect end.position.minus(traced.path[end.path_index - 1]) == Vector { x: 7, y: 3 }
}

// These two are exceptions to expect_believable, and so rare that generated layouts seldom meet
// them. Old falls have to stay as they are.
test "an orange that skims a corner of the ground turns back a few millimeters short of it" {
  (number, boards) = each(
    (251, [Board(11, 12, 0), Board(8, 11, -15), Board(8, 17, -75)]),
    (146, [Board(42, 8, -25), Board(38, 10, -40), Board(15, 13, -70)]),
  )

  hits = fall.trace(wild_puzzles[number - 1].mountain, boards).hits
  expect hits.any(touch => distance_to(touch.wall.line, touch.before.position) > 26.0)
  expect hits.all(touch => distance_to(touch.wall.line, touch.before.position) < 27.0)
}

// A long random search found these, at corners other than the ones in game.tests.
test "an orange that meets the very top of a corner has a believable fall" {
  (number, boards) = each(
    (219, [Board(32, 8, 60), Board(19, 11, -50), Board(17, 9, 45)]),
    (227, [Board(10, 13, -75), Board(8, 17, -15), Board(17, 12, 35)]),
    (243, [Board(6, 19, -35), Board(17, 13, 50), Board(18, 14, 80)]),
    (244, [Board(39, 6, -60), Board(8, 15, 50), Board(28, 11, 80)]),
    (249, [Board(25, 13, 30), Board(8, 17, 0), Board(7, 19, 20)]),
    (275, [Board(7, 16, -50), Board(27, 11, -50), Board(18, 16, 40)]),
    (296, [Board(5, 17, -25), Board(33, 13, -60), Board(21, 14, 80)]),
  )

  expect_believable(wild_puzzles[number - 1].mountain, boards)
}

test "a frozen orange that creeps down a gentle slope is lost after two minutes" {
  boards = each(
    [Board(2, 18, -45), Board(3, 20, -15), Board(49, 3, 30)],
    [Board(2, 16, 45), Board(6, 19, -25), Board(49, 3, -35)],
  )

  traced = fall.trace(wild_puzzles[264].mountain, boards)
  expect (traced.ending, traced.last.tick, traced.last.condition) == (:out_of_time, 2400, :frozen)
}

test "each mountain's winning fall is believable" {
  puzzle = each(puzzles)
  expect_believable(puzzle.mountain, puzzle.solution)
}

// If this fails, an old win can no longer be replayed, so mend the code and not the hash.
test "boards at multiples of 15 degrees give the falls that they always have" {
  var falls = ""
  for puzzle in handmade + [wild_puzzles[74], wild_puzzles[136], wild_puzzles[233]] {
    land = puzzle.mountain

    // Each of the hinted boards in turn is tilted every way.
    for i, hinted in puzzle.solution {
      for notch in -5..=6 {
        var boards = copy puzzle.solution
        boards[i] = Board(hinted.column, hinted.row, 15 * notch)
        if land.obstacle_to(boards[i]) is not none { continue }
        traced = fall.trace(land, boards)
        falls.add((report.story(land, boards, traced) + report.ticks(traced)).join("\n"))
      }
    }
  }

  expect codec.hex(sha256.sha256(falls))
    == "400a9ca744532c5aeee85373168097f91a0dc2ab0467cd4c489efef3534808ca"
}

// The same goes for this hash.
test "every mountain gives the falls that it always has, with no boards and with the hinted ones" {
  var falls = ""
  for puzzle in puzzles {
    land = puzzle.mountain
    for boards in [List<Board>(), puzzle.solution] {
      traced = fall.trace(land, boards)
      falls.add((report.story(land, boards, traced) + report.ticks(traced)).join("\n"))
    }
  }

  expect codec.hex(sha256.sha256(falls))
    == "2f12207d4ee2c7f8df78e6f51997ac42d553a3dc02edad5f72b5c227c1edc1fd"
}

// Few falls cut a corner of the reach where the child really stands, so this tries every column.
test "wherever the child stands, the first move that touches the reach ends the fall" (
  which: Which,
  choices: [Choice; 3],
) {
  land = each(one_of_each_kind(which))
  boards = layout(land, choices)
  for child_column in 0..72 {
    moved = Mountain { ..land, child_column }
    expect_to_end_on_touching_the_reach(moved, fall.trace(moved, boards))
  }
}

// Cuts off what's beyond each edge of the reach, and sees whether any of the move is left. Works in
// floats, and shares nothing with the code that it checks.
fn comes_in_reach(feet: Vector, from: Vector, to: Vector) -> Bool {
  (a, b) = (from.minus(feet), to.minus(feet))
  var first = 0.0, last = 1.0
  for (start, end, edge) in [(a.x, b.x, 20_000), (-a.x, -b.x, 20_000), (a.y, b.y, 30_000)] {
    if start > edge and end > edge { return false }
    if start > edge { first = max(first, F64(edge - start) / F64(end - start)) }
    if end > edge { last = min(last, F64(edge - start) / F64(end - start)) }
  }

  first <= last
}

fn expect_to_end_on_touching_the_reach(land: Mountain, traced: Fall) {
  path = traced.path
  var is_reached = false
  for i, point in path {
    expect not is_reached
    is_reached = comes_in_reach(land.child_feet(), path[max(i - 1, 0)], point)
  }

  expect (traced.ending == :caught) == (is_reached and traced.bruises <= 3)
  if is_reached {
    expect traced.hits.count(touch => touch.before.path_index == path.size - 1) <= 1
  }
}

// Few generated layouts wedge the orange hard, so this makes cracks all along the ground.
test "whichever board meets the ground, the report accounts for every bruise" {
  land = each(handmade).mountain
  for column in 5..72 {
    surface = land.height_at(column * meter) / (2 * meter)
    for row in surface - 1..=surface + 1 {
      for angle in every_angle {
        piece = Board(column, row, angle)
        if land.obstacle_to(piece) is not none { continue }
        expect_bruises_to_add_up(land, [piece], fall.trace(land, [piece]))
      }
    }
  }
}

// Works out the bruises from the speeds alone: each hit's, and whatever a tick loses after its
// hits.
fn expect_bruises_to_add_up(land: Mountain, boards: [Board], traced: Fall) {
  var bruises = 0, wedge_speeds = List<Int>()
  for i in 1..traced.snapshots.size {
    (start, end) = (traced.snapshots[i - 1], traced.snapshots[i])
    firmness = [15, 12, 8][Int(end.condition)]
    hits = traced.hits[start.hit_count..end.hit_count]
    expect bruises <= 3
    bruises += hits.sum(touch => touch.speed / 500 / firmness)

    lost = distance(hits.last()?.after else continue, end.velocity) / 500.0
    speed = lost.floor().to_int() else panic("a speed is finite")
    is_over = bruises > 3
      or comes_in_reach(land.child_feet(), traced.path[max(end.path_index - 1, 0)], end.position)
      or not (0 <= end.position.x < 72 * meter)
    if speed >= 1 and not is_over {
      bruises += speed / firmness
      wedge_speeds.push(speed)
    }
  }

  expect traced.bruises == bruises
  events = report.story(land, boards, traced).filter(line => line.contains(" s  column "))
  expect events.filter_map(line => number_after(": ", line)).sum() == bruises
  expect events.filter_map(line => number_after("is wedged at ", line)) == wedge_speeds
}

fn number_after(label: Str, line: Str) -> Int? {
  (_, rest) = line.cut_text(label)
  (try rest).cut(' ').0.to_int()
}

fn expect_believable(land: Mountain, boards: [Board]) {
  traced = fall.trace(land, boards)
  expect_bruises_to_add_up(land, boards, traced)
  expect_to_end_on_touching_the_reach(land, traced)
  expect_no_energy_from_nowhere(traced)
  expect_conditions_to_come_from_zones(land, traced)
  expect_no_speed_while_lying_still(traced)
  walls = boards.map(piece => piece.line()) + land.slopes()
  expect_speeds_to_cover_the_distance(traced, walls)
  for touch in traced.hits {
    if touch.wall.surface is :ground { expect touch.wall.line.side(touch.before.position) > 0 }
    gap = distance_to(touch.wall.line, touch.before.position)
    expect gap <= 10.0 or gap <= F64(touch.speed) * time_lost(touch, walls)
  }

  expect traced == fall.trace(land, boards.reversed())
  expect traced.ending != :out_of_time
  expect traced.bruises
    == traced.hits.sum(hit => hit.bruises) + traced.wedges.sum(wedge => wedge.bruises)

  for i in 1..traced.path.size {
    expect not boards.any(piece => crosses(traced.path[i - 1], traced.path[i], piece.line()))
  }

  expect traced.snapshots.map(snapshot => snapshot.path_index).is_sorted()
  for snapshot in traced.snapshots {
    expect traced.path[snapshot.path_index] == snapshot.position

    // It slips off at 2 m/s, which is enough to climb 20 cm.
    expect snapshot.position.y <= land.start().y + meter / 5
    if 0 <= snapshot.position.x < 72 * meter { expect not land.is_underground(snapshot.position) }
  }

  // A hit in the child's reach, or a fourth bruise, ends the fall there and then.
  var bruises = 0
  for i, touch in traced.hits {
    bruises += touch.bruises
    if bruises > 3 or land.is_in_reach(touch.before.position) {
      expect i == traced.hits.size - 1 and touch.before.position == traced.last.position
    }
  }

  // The player isn't kept waiting for an orange that has lain quite still for three seconds.
  for run in traced.snapshots.chunks_by(at => (at.position, at.condition)) { expect run.size <= 61 }

  // It doesn't stop in midair.
  if traced.ending == :stopped {
    expect traced.hits.any(hit => hit.before.tick > traced.last.tick - 10)
  }
}

// Five snapshots are enough to tell lying still from the top of a hop, or a ricochet in a corner.
fn expect_no_speed_while_lying_still(traced: Fall) {
  for i in 2..traced.snapshots.size - 2 {
    here = traced.snapshots[i]
    around = traced.snapshots[i - 2..i + 3]
    if around.all(other => other.position.minus(here.position).length() <= meter / 1000) {
      expect here.velocity.length() <= 50  // A tenth of a meter a second.
    }
  }
}

fn distance(a: Vector, b: Vector) -> F64 { F64(a.minus(b).dot(a.minus(b))).sqrt() }

fn distance_to(wall: Segment, point: Vector) -> F64 {
  span = wall.to.minus(wall.from)
  if span.dot(point.minus(wall.from)) <= 0 { return distance(point, wall.from) }
  if span.dot(point.minus(wall.to)) >= 0 { return distance(point, wall.to) }
  F64(wall.side(point).abs()) / distance(wall.from, wall.to)
}

// At a hit, the orange backs up along its move until it's a unit or two clear of every wall. This
// is at most what part of a tick that takes, which is more the slower it was closing on any of
// them.
fn time_lost(touch: Hit, walls: [Segment]) -> F64 {
  var closing = touch.speed
  for wall in walls {
    if wall == touch.wall.line or distance_to(wall, touch.before.position) > 2.0 { continue }
    sideways = wall.side(wall.from.plus(touch.before.velocity)).abs()
    closing = min(closing, sideways / wall.to.minus(wall.from).length())
  }

  4.0 / F64(max(closing, 1))
}

// Each tick lasts one tick: the time that isn't spent getting to its hits is spent at the speed
// that's shown. Only being wedged, or the end of the fall, cuts a tick short.
fn expect_speeds_to_cover_the_distance(traced: Fall, walls: [Segment]) {
  for i in 1..traced.snapshots.size - 1 {
    (start, end) = (traced.snapshots[i - 1], traced.snapshots[i])
    var at = start.position, time_left = 1.0, doubt = 0.0
    for touch in traced.hits[start.hit_count..end.hit_count] {
      time_left -= distance(at, touch.before.position) / F64(max(touch.before.velocity.length(), 1))
      at = touch.before.position
      doubt += 0.001 + time_lost(touch, walls)
    }

    last_hit = traced.hits[start.hit_count..end.hit_count].last()
    rounding = if last_hit is some(touch) and barely_clears(touch, time_left) { 1.0 } else { 0.5 }
    for (moved, speed) in [
      (end.position.x - at.x, end.velocity.x),
      (end.position.y - at.y, end.velocity.y),
    ] {
      expect (F64(moved) - F64(speed) * time_left).abs() <= rounding + F64(speed.abs()) * doubt
    }
  }
}

// The move after this hit gains less than a unit on its wall, so the nearest whole numbers might
// point back into it. Such a move is rounded away from the wall instead.
fn barely_clears(touch: Hit, time_left: F64) -> Bool {
  wall = touch.wall.line
  F64(wall.side(wall.from.plus(touch.after)).abs()) * time_left < distance(wall.from, wall.to)
}

// The height that the orange would reach if all of its speed went into climbing. Gravity acts a
// whole tick at a time, so it's the speed half a tick later that keeps this constant in flight.
fn energy(at: Snapshot) -> Int {
  speed = at.velocity.minus(Vector { x: 0, y: 125 })
  at.position.y + speed.dot(speed) / (2 * 250)
}

// Each tick is held to the least energy that the orange has had so far, and not just to the
// picnic's.
fn expect_no_energy_from_nowhere(traced: Fall) {
  var least = energy(traced.snapshots[0])
  for at in traced.snapshots {
    expect at.position.y <= least + meter / 100

    // A hit in the middle of a tick is off by part of that tick's gravity. The last tick can be cut
    // short, and is then off by more.
    if at != traced.last { expect energy(at) <= least + meter / 10 }
    least = min(least, energy(at))
  }
}

// Looks back at where the orange has been, and not at its own count of the ticks.
fn expect_conditions_to_come_from_zones(land: Mountain, traced: Fall) {
  causes = traced.snapshots[..traced.last.tick].map(at => land.zone_at(at.position.x).condition)
  for i in 1..traced.snapshots.size {
    (earlier, now) = (traced.snapshots[i - 1].condition, traced.snapshots[i].condition)
    expect causes[..i].last_items(41).has(now)
    if now != earlier {
      expect now == causes[i - 1] and not causes[..i].last_items(21).has(earlier)
    }
  }
}
