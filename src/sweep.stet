// Every board that can be typed, for the tests and the scripts in slow/ that try them all. The game
// doesn't use this, and its numbers are written out so that they don't follow a slip in the game's.
import ./board { Board }

// From -85 to 90.
pub const every_angle: List<Int> = List.filled_by(36, i => 5 * i - 85)

// The checksum in slow/single_falls.stet depends on this order.
pub fn every_board() -> List<Board> {
  var boards = List<Board>()
  for column in 0..72 {
    for row in 0..22 {
      for angle in every_angle { boards.push(Board(column, row, angle)) }
    }
  }

  boards
}
