// Reads one line of the player's input.
import ./board { Angle, Board, Column, Row }

// The numbers of boards and mountains count from 1, and the game checks that they exist.
pub type Command =
  | add_board(Board)
  | move_board(number: Int, Board)
  | remove_board(number: Int)
  | clear
  | drop
  | ticks
  | look
  | ground
  | hint
  | list_mountains
  | choose_mountain(number: Int)
  | choose_wild(number: Int)
  | next_mountain
  | help
  | quit

pub table Mistake  | message: Str {
  unknown          | "I don't know that command. Type help to see them all."
  board_usage      | "Type board COLUMN ROW ANGLE, as in: board 7 14 -15"
  move_usage       | "Type move NUMBER COLUMN ROW ANGLE, as in: move 1 7 14 -15"
  remove_usage     | "Type remove NUMBER, as in: remove 1"
  mountain_usage   | "Type mountain NUMBER, as in: mountain 2"
  wild_usage       | "Type wild NUMBER, as in: wild 137"
  no_such_mountain | "The mountains are 1 to 6."
  no_such_wild     | "The wild mountains are 1 to 300."
  no_next_mountain | "This is the last mountain."
  no_drop_yet      | "Type drop first."
  bad_column       | "A column is a whole number from 0 to 71."
  bad_row          | "A row is a whole number from 0 to 21."
  bad_angle        | "An angle is a multiple of 5 from -90 to 90."
}

// Returns none for a blank line.
pub fn parse(line: Str) -> Command? {
  lowered = line.lower_ascii()
  match lowered.words().list() {
    [] => none
    ["board", column, row, angle] => :add_board(parse_board(column, row, angle))
    ["board", ..] => fail Mistake.board_usage
    ["move", number, column, row, angle] =>
      :move_board(number.to_int() else fail Mistake.move_usage, parse_board(column, row, angle))
    ["move", ..] => fail Mistake.move_usage
    ["remove", number] => :remove_board(number.to_int() else fail Mistake.remove_usage)
    ["remove", ..] => fail Mistake.remove_usage
    ["mountain", number] => :choose_mountain(number.to_int() else fail Mistake.mountain_usage)
    ["mountain", ..] => fail Mistake.mountain_usage
    ["wild", number] => :choose_wild(parse_wild_number(number))
    ["wild", ..] => fail Mistake.wild_usage
    ["mountains"] => :list_mountains
    ["next"] => :next_mountain
    ["clear"] => :clear
    ["drop"] => :drop
    ["ticks"] => :ticks
    ["look"] => :look
    ["ground"] => :ground
    ["hint"] => :hint
    ["help"] => :help
    ["quit"] => :quit
    else => fail Mistake.unknown
  }
}

// A whole number that's too large for an Int is still a whole number.
fn parse_wild_number(word: Str) -> Int {
  word.parse_int() catch problem {
    fail if problem is :malformed { Mistake.wild_usage } else { Mistake.no_such_wild }
  }
}

fn parse_board(column: Str, row: Str, angle: Str) -> Board {
  Board {
    column: Column.of(column.to_int() else fail Mistake.bad_column) else fail Mistake.bad_column,
    row: Row.of(row.to_int() else fail Mistake.bad_row) else fail Mistake.bad_row,
    angle: parse_angle(angle) else fail Mistake.bad_angle,
  }
}

fn parse_angle(word: Str) -> Angle? {
  degrees = try word.to_int()
  Angle.of(if degrees == -90 { 90 } else { degrees })
}
