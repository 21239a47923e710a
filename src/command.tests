test "any board can be typed" (plank: Board, number: Int) {
  place = "{plank.column} {plank.row} {plank.angle}"
  expect parse("board {place}") == :add_board(plank)
  expect parse("move {number} {place}") == :move_board(number, plank)
}

test "-90 is another way to type an upright board" {
  expect parse("board 7 14 -90") == :add_board(Board(7, 14, 90))
  expect parse("move 1 7 14 -90") == parse("move 1 7 14 90")
}

test "an angle is any multiple of 5 from -90 to 90, and nothing else" {
  degrees = each(-100..=100)
  line = "{each("board", "move 1")} 7 14 {degrees}"
  if degrees % 5 == 0 and degrees.abs() <= 90 {
    (some(:add_board(plank)) | some(:move_board(_, plank))) = parse(line) else never
    expect plank.angle == if degrees == -90 { 90 } else { degrees }
  } else {
    expect parse(line) fails :bad_angle
  }
}

test "case and spacing don't matter" {
  expect parse("  DROP\t") == :drop
  expect parse("Remove   2") == :remove_board(2)
  expect parse(" ") is none
}

test "a number that's out of range, or isn't one, is named" {
  expect parse("board {each("-1", "72", "x", "99999999999999999999")} 0 0") fails :bad_column
  expect parse("board 0 {each("-1", "22", "1.5")} 0") fails :bad_row
  expect parse("board 0 0 {each("-105", "105", "21", "up")}") fails :bad_angle
}

test "a command with the wrong words after it shows how to type it" {
  expect parse(each("board", "board 1 2", "board 1 2 15 4")) fails :board_usage
  expect parse(each("move 1 2 15", "move a 1 2 15")) fails :move_usage
  expect parse(each("remove", "remove all")) fails :remove_usage
  expect parse(each("mountain", "mountain two")) fails :mountain_usage
  expect parse(each("jump", "drop it")) fails :unknown
}
