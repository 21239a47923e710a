fn last_line(edit game: Game, line: Str) -> Text { game.answer(line).last() else "" }

// Types what each hint suggests, up to the drop, and returns the answer to that.
fn follow_hints(edit game: Game) -> List<Text> {
  for _ in 0..7 {
    advice = last_line(edit game, "hint")
    (_, some(suggestion)) = advice.cut_text("Try: ") else panic("a hint suggests a command")
    answer = game.answer(suggestion)
    if suggestion == "drop" { return answer }
  }

  panic("three removals and three boards are enough")
}

fn is_win(answer: [Text]) -> Bool { answer.any(line => line.contains("You win!")) }

test "the whole game can be won by hints, and not by dropping with no boards" {
  var game = Game.new()
  for number in 1..=6 {
    expect game.answer("look")[0].starts_with("Mountain {number} of 6")
    expect not is_win(game.answer("drop"))

    answer = follow_hints(edit game)
    expect is_win(answer)
    expect (answer.last() == "Type next to go on.") == (number < 6)
    expect answer.any(line => line.starts_with("You've won every mountain")) == (number == 6)
    expect (last_line(edit game, "next") == "This is the last mountain.") == (number == 6)
  }
}

test "hints lead to a win from a layout that has one of their boards twice" {
  var game = Game.new()
  for line in ["mountain 4", "board 37 8 0", "board 37 8 0"] { _ = game.answer(line) }
  expect follow_hints(edit game).last() == "Type mountain 1 to go on."
}

test "each mountain keeps its own boards and best drop" {
  var game = Game.new()
  for line in ["board 8 13 -30", "drop", "mountain 3", "board 20 20 45"] { _ = game.answer(line) }
  expect game.answer("mountains")[..3] == [
    "  1  Snowdrift      1 board   won with 0 bruises",
    "  2  The Canyon     2 boards  not won yet",
    "> 3  The Long Wood  2 boards  not won yet",
  ]

  expect last_line(edit game, "mountain 1") == "  1: column 8, row 13, angle -30"
  expect last_line(edit game, "clear") == "Boards: 0 of 1 in use."
  expect last_line(edit game, "mountain 3") == "  1: column 20, row 20, angle 45"
}

test "a line that can't be obeyed gets a reason, and changes nothing" {
  (line, reason) = each(
    ("mountain 0", "The mountains are 1 to 6."),
    ("mountain 7", "The mountains are 1 to 6."),
    ("ticks", "Type drop first."),
    ("remove 1", "There's no board with that number."),
    ("board 10 1 0", "That board would be wholly underground."),
    ("board 10 15 10", "An angle is a multiple of 15 from -90 to 90."),
  )

  var game = Game.new()
  expect game.answer(line) == [reason]
  expect game.opening() == Game.new().opening()
}

type Number = Int where 0 <= it <= 7
type Word = drop | ticks | look | hint | mountains | next | clear | help
type Step = say(Word) | add(Board) | shift(Number, Board) | remove(Number) | go(Number)

fn typed(step: Step) -> Text {
  match step {
    :say(word) => word.name
    :add(plank) => "board {plank.column} {plank.row} {plank.angle}"
    :shift(number, plank) => "move {number} {plank.column} {plank.row} {plank.angle}"
    :remove(number) => "remove {number}"
    :go(number) => "mountain {number}"
  }
}

test "whatever came before, answers fit a terminal and the hints still win" (steps: [Step; 12]) {
  var game = Game.new()
  for step in steps {
    answer = game.answer(typed(step))
    expect answer.size > 0 and answer.all(line => line.size <= 80 and not line.has('\n'))
  }

  expect is_win(follow_hints(edit game))
}
