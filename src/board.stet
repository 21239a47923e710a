// The grid that the player sees, and the boards that are set on it.
import ./geometry { Segment, Vector, meter }

pub const columns = 72
pub const rows = 22

// A terminal's characters are about twice as tall as they're wide, so this keeps angles true.
pub const column_width = meter
pub const row_height = 2 * meter

pub type Column = Int where 0 <= it < columns
pub type Row = Int where 0 <= it < rows  // Row 0 is the lowest.

// In degrees from level. A positive angle rises to the right, and upright is always 90.
pub type Angle = Int where -90 < it <= 90 and it % 5 == 0

pub fn cell_center(column: Int, row: Int) -> Vector {
  Vector { x: column * column_width + column_width / 2, y: row * row_height + row_height / 2 }
}

pub fn column_of(point: Vector) -> Int { point.x.floor_div(column_width) }

pub fn row_of(point: Vector) -> Int { point.y.floor_div(row_height) }

// A board is six meters long, and has its middle at the center of a cell.
pub data Board { column: Column, row: Row, angle: Angle }

Board is Ordered

pub fn Board.new(column: Column, row: Row, angle: Angle) -> Board { Board { column, row, angle } }

// Three meters times the sines of 0, 5, 10 and so on up to 90 degrees.
const half_rises = [
  0, 2615, 5209, 7765, 10_261, 12_679, 15_000, 17_207, 19_284, 21_213, 22_981, 24_575, 25_981,
  27_189, 28_191, 28_978, 29_544, 29_886, 30_000,
]

pub fn Board.middle(self) -> Vector { cell_center(@column, @row) }

pub fn Board.line(self) -> Segment {
  // Its middle is the center of its cell.
  claim result.from.x + result.to.x == (2 * @column + 1) * meter
  claim result.from.y + result.to.y == (2 * @row + 1) * 2 * meter

  notch = @angle.abs() / 5
  half = Vector { x: half_rises[18 - notch], y: @angle.sign() * half_rises[notch] }
  Segment { from: @middle().minus(half), to: @middle().plus(half) }
}

// Boards that lie in the same place are equal, so a fall can't depend on how one was typed.
pub proof fn same_place_is_same_board(a: Board, b: Board) {
  claim if a.line() == b.line() or a.line() == Segment { from: b.line().to, to: b.line().from } {
    a == b
  }
}
