import ./condition { Condition }
import ./puzzles { puzzles }
import ./samples { cliff, corner, hillside }

// How far the orange rises above its first hit afterward, in centimeters.
fn first_bounce(fall: Fall) -> Int {
  hit = fall.hits[0].before
  top = fall.snapshots[hit.tick..].map(snapshot => snapshot.position.y).max() else never
  (top - hit.position.y) / 100
}

test "in free fall, the orange gains ten meters a second in each second" {
  after_a_second = trace(cliff(:snow, 10), []).snapshots[20]
  expect after_a_second.velocity == Vector { x: 2 * meter_per_second, y: -10 * meter_per_second }
  expect after_a_second.position == Vector { x: 65_000, y: 225_000 - 52_500 }
}

test "from four and a half meters, a frozen orange bounces over two, and the others hardly at all" {
  expect 250 < first_bounce(trace(cliff(:snow, 2), [])) < 310
  expect first_bounce(trace(cliff(:forest, 2), [])) == 0
  expect first_bounce(trace(cliff(:desert, 2), [])) < 15
}

test "a wet orange sticks to a board of up to 45 degrees, and slides off a steeper one" {
  angle = -5 * each(0..=12)
  fall = trace(cliff(:forest, 5), [Board(6, 4, angle)])
  expect fall.ending == :stopped
  expect (fall.last.position.y > 6 * meter) == (angle >= -45)
}

test "a warm orange rolls down a gentle slope, where a wet one sticks" {
  (zone, ending) =
    each((condition.Zone.desert, Ending.caught), (condition.Zone.forest, Ending.stopped))
  ground = [corner(0, 7, zone), corner(4, 7, zone), corner(4, 6, zone), corner(72, 1, zone)]
  expect trace(Mountain { ..hillside(), ground }, []).ending == ending
}

test "a wet orange that sticks in the desert dries out and rolls on" {
  ground = [
    corner(0, 8, :forest),
    corner(4, 8, :forest),
    corner(4, 7, :forest),
    corner(5, 7, :desert),
    corner(72, 1, :desert),
  ]
  fall = trace(Mountain { ..hillside(), ground }, [])
  expect fall.snapshots[20].condition == :wet and fall.snapshots[40].condition == :wet
  expect fall.snapshots[20].position == fall.snapshots[40].position
  expect fall.ending == :caught and fall.last.condition == :warm
}

test "the orange stays frozen for a second and a half after it leaves the snow" {
  snapshots = trace(hillside(), []).snapshots
  left = snapshots.first_where(snapshot => snapshot.position.x >= 22 * meter) else never
  thawed = snapshots.first_where(snapshot => snapshot.condition != :frozen) else never
  expect thawed.tick - left.tick == 31
}

test "the orange survives three bruises, and the fourth squashes it at once" {
  survivor = trace(Mountain { ..cliff(:desert, 19), child_column: 12 }, [])
  expect (survivor.ending, survivor.bruises) == (:caught, 3)

  victim = trace(cliff(:desert, 19), [Board(6, 16, -15)])
  expect (victim.ending, victim.bruises) == (:squashed, 4)
  expect victim.hits.last()?.before.position == victim.last.position
}

test "an orange can be lost over the far side" {
  ground = [corner(0, 20, :snow), corner(4, 20, :snow), corner(4, 19, :snow), corner(72, 0, :snow)]
  fall = trace(Mountain { ..hillside(), ground, child_column: 0 }, [])
  expect fall.ending == :left_the_mountain
}

test "where the orange hits two boards at once, their order doesn't matter" {
  crossed = [Board(6, 4, 30), Board(6, 4, -30)]
  expect trace(cliff(:snow, 5), crossed) == trace(cliff(:snow, 5), crossed.reversed())
}

test "an orange settles between two boards, unless it's frozen and they're nearly level" {
  zone = each(condition.Zone.all)
  steepness = each(15, 45, 75)
  fall = trace(cliff(zone, 6), [Board(6, 4, -steepness), Board(7, 4, steepness)])
  bounces_out = zone == :snow and steepness == 15
  expect fall.ending == :stopped
  expect (fall.last.position.y < 6 * meter) == bounces_out
}

test "a frozen orange that bounces straight up and down settles" {
  ground = [corner(0, 20, :snow), corner(4, 20, :snow), corner(4, 17, :snow), corner(72, 1, :snow)]
  fall = trace(Mountain { ..hillside(), ground }, [Board(5, 20, 75), Board(5, 17, 0)])
  expect fall.ending == :stopped
}

test "an orange that rocks across the border of two zones stops" {
  ground = [
    corner(0, 6, :desert),
    corner(4, 6, :desert),
    corner(4, 1, :desert),
    corner(7, 1, :snow),
    corner(72, 1, :snow),
  ]
  fall = trace(Mountain { ..hillside(), ground }, [Board(5, 4, -15), Board(8, 4, 15)])
  expect fall.ending == :stopped and (fall.last.position.x - 7 * meter).abs() < meter / 100
}

test "a stuck orange has stopped after exactly three seconds" {
  fall = trace(cliff(:forest, 2), [])
  expect fall.ending == :stopped and fall.last.tick == fall.hits[0].before.tick + 60
}

test "an orange that changes condition where it lies gets three more seconds" {
  ground = [
    corner(0, 3, :forest),
    corner(4, 3, :forest),
    corner(4, 1, :forest),
    corner(6, 1, :desert),
    corner(72, 1, :desert),
  ]
  fall = trace(Mountain { ..hillside(), ground }, [])
  dried = fall.snapshots.first_where(snapshot => snapshot.condition == :warm) else never
  expect fall.hits[0].before.position == dried.position and dried.position == fall.last.position
  expect fall.ending == :stopped and fall.last.tick == dried.tick + 60
}

test "a long fall bruises the orange in every condition" {
  // It lands at 20 m/s.
  (zone, bruises) = each((Zone.snow, 1), (Zone.forest, 1), (Zone.desert, 2))
  fall = trace(cliff(zone, 10), [])
  expect fall.hits[0].bruises == bruises and fall.bruises >= bruises
}

// One tick of a frozen orange that rattles at 30 m/s along a slot 1 cm high, starting from x.
fn rattled(land: Mountain, x: Int) -> Orange {
  floor = Segment { from: Vector { x: 0, y: 30_000 }, to: Vector { x: 80 * meter, y: 30_000 } }
  roof = Segment { from: Vector { x: 80 * meter, y: 30_100 }, to: Vector { x: 0, y: 30_100 } }
  var orange = Orange {
    ..Orange.new(land, []),
    trail: Trail.new(walls_of([], [floor, roof]), Vector { x, y: 30_050 }),
    velocity: Vector { x: 15_000, y: 6000 },
  }

  orange.fly(land)
  orange
}

test "a wedge adds nothing if the eighth hit is in reach, or out of the picture" {
  land = cliff(:snow, 2)
  distance = rattled(land, 0).trail.position().x
  (edge, ending) = each((645_000, Ending.caught), (720_000, Ending.left_the_mountain))

  short = rattled(land, edge - distance - 1)
  expect (short.hits.size, short.wedges.size, short.bruises) == (8, 1, 1)
  expect short.ending(land) is none

  there = rattled(land, edge - distance)
  expect (there.hits.size, there.wedges.size, there.bruises) == (8, 0, 0)
  expect there.ending(land) == ending and there.velocity == Vector { x: 0, y: 0 }
}

type PuzzleIndex = Int where 0 <= it < 306
type Speed = Int where -6000 <= it <= 6000
type Percent = Int where 1 <= it <= 100

// Whole falls seldom meet a corner, so this throws the orange at each one, and a few units to every
// side of it. It would get there `when` percent of the way through the tick.
test "at a corner, the ground only bounces the orange as a slope that it really meets would" (
  puzzle_index: PuzzleIndex,
  state: Condition,
  across: Speed,
  up: Speed,
  when: Percent,
) {
  land = puzzles[puzzle_index].mountain
  slopes = land.slopes()
  for i in 1..slopes.size {
    velocities =
      [Vector { x: across, y: up }] + skimming(slopes[i - 1], across) + skimming(slopes[i], across)
    for velocity in velocities {
      for x in -2..=2 {
        for y in -2..=2 {
          start = slopes[i].from.plus(Vector { x, y }).minus(velocity.scaled(when, 100))
          if start.y <= land.height_at(start.x) or start.y <= land.height_at(start.x - 1) {
            continue
          }

          expect_a_true_bounce(land, state, start, velocity)
        }
      }
    }
  }
}

// Velocities of about this speed that are exactly along the slope, or nearly.
fn skimming(slope: Segment, speed: Int) -> List<Vector> {
  span = slope.to.minus(slope.from)
  unit = span.scaled(1, span.x.gcd(span.y))
  along = unit.scaled(speed / unit.length(), 1)
  [-250, -5, 0, 5].map(y => along.plus(Vector { x: 0, y }))
}

// `velocity` includes the tick's gravity.
fn expect_a_true_bounce(land: Mountain, state: Condition, start: Vector, velocity: Vector) {
  var orange = Orange {
    ..Orange.new(land, []),
    trail: Trail.new(walls_of([], land.slopes()), start),
    velocity: velocity.plus(Vector { x: 0, y: 250 }),
    peel: Peel { condition: state },
  }

  orange.fly(land)
  met = first_slopes_met(land, start, velocity)
  expect orange.hits.is_empty() == met.is_empty()
  touch = orange.hits.first() else return
  line = touch.wall.line
  expect met.any(slope => slope == line or fits_as_well(line, slope, start, velocity))

  // It bounces just as it would from well out in the air, over the middle of that slope.
  span = line.to.minus(line.from)
  position = line.from.plus(span.scaled(1, 2)).plus(Vector { x: -span.y, y: span.x })
  usual = Hit.new(Snapshot { tick: 0, position, velocity, condition: state }, touch.wall)
  expect (touch.speed, touch.bruises, touch.after) == (usual.speed, usual.bruises, usual.after)

  // Only a slope that rises out from that one, as in a hollow, can bounce it again.
  if orange.hits.get(1) is some(next) {
    expect max(line.side(next.wall.line.from), line.side(next.wall.line.to)) > 0
  }
}

// The step is going into the other slope too, and meets this one at the corner between them, to the
// nearest unit.
fn fits_as_well(other: Segment, slope: Segment, start: Vector, step: Vector) -> Bool {
  if other.to != slope.from and other.from != slope.to { return false }
  tip = if other.to == slope.from { other.to } else { other.from }
  closing = slope.side(start) - slope.side(start.plus(step))
  miss = start.minus(tip).scaled(closing, 1).plus(step.scaled(slope.side(start), 1))
  other.side(start) > 0
    and other.side(start.plus(step)) <= 0
    and 2 * max(miss.x.abs(), miss.y.abs()) <= closing
}

// The slopes that the step is going into, at the first point where it's on the ground. There can be
// two at a corner. Works in floats, and shares nothing with the code that it checks.
fn first_slopes_met(land: Mountain, start: Vector, step: Vector) -> List<Segment> {
  var first = 1.0, met = List<Segment>()
  (dx, dy) = (F64(step.x), F64(step.y))
  for slope in land.slopes() {
    (ex, ey) = (F64(slope.to.x - slope.from.x), F64(slope.to.y - slope.from.y))
    (gx, gy) = (F64(slope.from.x - start.x), F64(slope.from.y - start.y))
    closing = dx * ey - dy * ex
    if closing <= 0.0 { continue }
    (time, place) = ((gx * ey - gy * ex) / closing, (gx * dy - gy * dx) / closing)
    if not (0.0 <= time <= first and 0.0 <= place <= 1.0) { continue }
    if time < first { met.clear() }
    first = time
    met.push(slope)
  }

  met
}
