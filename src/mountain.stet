// A mountain seen from the side, with the picnic at the top left and the child at the bottom.
part proofs/mountain

import ./board { Board, Column, column_width, columns, row_height, rows }
import ./condition { Zone }
import ./geometry { Segment, Vector, meter }

// A corner of the ground, at the bottom left of a cell. Its zone lasts until the next corner, and
// includes the air above.
pub data Corner { column: Int, row: Int, zone: Zone }
  where 0 <= column <= columns and 0 <= row < rows

// The corners go from one side of the grid to the other. The first two are the picnic's ledge.
pub type Ground = List<Corner> where spans_the_grid(it)

fn spans_the_grid(corners: [Corner]) -> Bool {
  corners.size >= 2
    and corners[0].column == 0
    and corners[1].column < columns
    and corners[corners.size - 1].column == columns
    and corners.map(corner => corner.column).is_sorted()
}

pub data Mountain {
  name: Text,
  ground: Ground,
  child_column: Column,
  max_boards: Size,
  needs_several_boards: Bool = false,  // A board that would win alone can't be set.
}

// Why a board can't go where the player asked.
pub type Obstacle = underground | picnic

// The child catches an orange that's within this distance to either side, and this high at most.
pub const reach_across = 2 * meter
pub const reach_up = 3 * meter

fn Corner.position(self) -> Vector { Vector { x: @column * column_width, y: @row * row_height } }

spec fn Corner.is_at(self, point: Vector) -> Bool {
  point.x == @column * meter and point.y == @row * 2 * meter
}

pub fn Mountain.slopes(self) -> List<Segment> {
  // The ground has no gaps: a slope joins each corner to the next.
  claim result.size == @ground.size - 1
  claim every i, slope in result {
    @ground[i].is_at(slope.from) and @ground[i + 1].is_at(slope.to)
  }

  List.filled_by(@ground.size - 1, i => {
    Segment { from: @ground[i].position(), to: @ground[i + 1].position() }
  })
}

// The index of the corner that begins the stretch of ground at x.
fn Mountain.stretch_at(self, x: Int) -> Size {
  require 0 <= x < columns * column_width

  @ground.find_last_where(corner => corner.position().x <= x) else panic("the ground starts at 0")
}

pub fn Mountain.zone_at(self, x: Int) -> Zone {
  claim @is_zone_at(x, result)

  @ground[@stretch_at(x)].zone
}

// The last corner at or before x has this zone.
pub spec fn Mountain.is_zone_at(self, x: Int, zone: Zone) -> Bool {
  opaque
  any i in 0..@ground.size {
    @ground[i].zone == zone
      and @ground[i].column * meter <= x
      and every later in i + 1..@ground.size { x < @ground[later].column * meter }
  }
}

pub fn Mountain.height_at(self, x: Int) -> Int {
  stretch = @stretch_at(x)
  left = @ground[stretch].position()
  right = @ground[stretch + 1].position()
  left.y + (right.y - left.y) * (x - left.x) / (right.x - left.x)
}

pub fn Mountain.is_underground(self, point: Vector) -> Bool { point.y < @height_at(point.x) }

// Where the orange is as it slips off the ledge.
pub fn Mountain.start(self) -> Vector {
  @ground[1].position().plus(Vector { x: meter / 2, y: meter / 2 })
}

pub fn Mountain.child_feet(self) -> Vector {
  x = board.cell_center(@child_column, 0).x
  Vector { x, y: @height_at(x) }
}

pub fn Mountain.is_in_reach(self, point: Vector) -> Bool {
  offset = point.minus(@child_feet())
  offset.x.abs() <= reach_across and offset.y <= reach_up
}

// A move that starts and ends out of reach can only touch the reach by crossing one of its sides.
pub fn Mountain.comes_in_reach(self, move: Segment) -> Bool {
  claim result == touches_reach(move, @child_feet())
  claim if @is_in_reach(move.to) { result }

  feet = @child_feet()
  proof touched_at_an_end_or_a_side(move, feet)
  @is_in_reach(move.from)
    or @is_in_reach(move.to)
    or move.passes_under(feet.plus(Vector { x: -reach_across, y: reach_up }))
    or move.passes_under(feet.plus(Vector { x: reach_across, y: reach_up }))
}

// Some point of the move is in reach of a child whose feet are there.
pub spec fn touches_reach(move: Segment, feet: Vector) -> Bool {
  opaque
  any part: Fraction { is_in_reach_at(move, feet, part) }
}

spec data Fraction { i: Int, n: Int }

// The point i/n of the way along the move, whose coordinates needn't be whole, is within two meters
// to either side and at most three meters up.
spec fn is_in_reach_at(move: Segment, feet: Vector, part: Fraction) -> Bool {
  Fraction { i, n } = part
  across = (n - i) * move.from.x + i * move.to.x - n * feet.x
  up = (n - i) * move.from.y + i * move.to.y - n * feet.y
  n > 0 and 0 <= i <= n and -2 * meter * n <= across <= 2 * meter * n and up <= 3 * meter * n
}

// Part of a board may be buried, so that it can be a ramp, but not all of it.
pub fn Mountain.obstacle_to(self, plank: Board) -> Obstacle? {
  breaks_surface = @slopes().any(slope => sticks_out(plank.line(), slope))
  if @is_underground(plank.middle()) and not breaks_surface { return :underground }

  blanket = Segment { from: Vector { x: 0, y: @start().y }, to: @start() }
  if plank.line().touches(blanket) { return :picnic }

  none
}

// The air is to the left of a slope. A tip that only touches the slope from below isn't in it.
fn sticks_out(line: Segment, slope: Segment) -> Bool {
  slope.touches(line) and max(slope.side(line.from), slope.side(line.to)) > 0
}
