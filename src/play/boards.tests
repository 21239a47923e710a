// Setting, moving and removing boards.
import ../game { Game }
import ../picture
import ./player { drop_after, drop_now, dropped, game_after, last_line }

test "a board that would win wild 117 alone gets a reason, and changes nothing" {
  reason: List<Text> = ["That board would win alone, and this mountain takes more than one."]
  var game = Game.new()
  bare = game.answer("wild 117")
  expect game.answer("board 5 17 -25") == reason
  expect game.answer("look") == bare

  view = game.answer("board 5 17 -20")
  expect view.last() == "  1: column 5, row 17, angle -20"
  expect game.answer("move 1 5 17 -25") == reason
  expect game.answer("board 5 17 -25") == reason
  expect game.answer("look") == view
  expect game.answer("ticks") == ["Type drop first."]

  _ = game.answer("clear")
  expect last_line(edit game, "board 30 15 0") == "  1: column 30, row 15, angle 0"
  expect game.answer("board 5 17 -25") == reason
}

test "the other reasons to refuse a board come before its winning alone" {
  var game = game_after(["wild 117", "board 30 15 0", "board 70 21 0"])
  expect game.answer("board 5 17 -25") == ["All of your boards are in use. Move or remove one."]
  expect game.answer("move 3 5 17 -25") == ["There's no board with that number."]
  expect game.answer("move 2 5 17 -25")
    == ["That board would win alone, and this mountain takes more than one."]
}

test "a board may go through the child, and a hit on it in the child's reach bruises" {
  drop = dropped("mountain 4", ["40 8 0", "67 1 0"])
  expect drop.answer.has("  6.60 s  column 65, row 1   hits board 2 at 16 m/s: 2 bruises")
  expect drop.is_win() and drop.summary().starts_with("Bruises: 2.")
}

test "the report tells of a board by its new number once an earlier one is removed" {
  summary = "Bruises: 0. Condition: warm. Landing place: column 65, row 1, in the desert."
  var game = game_after(["mountain 4", "board 70 21 0", "board 40 8 0"])
  before = drop_now(edit game)
  expect before.answer.has("  4.60 s  column 38, row 8   hits board 2 at 5 m/s")
  expect before.is_win() and before.summary() == summary

  after = drop_after(edit game, ["remove 1"])
  expect after.answer.has("  4.60 s  column 38, row 8   hits board 1 at 5 m/s")
  expect after.is_win() and after.summary() == summary
}

test "the last drop's trail stays in the picture when its board is cleared" {
  var game = game_after(["board 8 13 -30", "drop"])
  view = game.answer("clear")
  expect view.has("13 |#####  *      ****")
  expect view.last_items(2) == ["The last drop: {picture.legend}", "Boards: 0 of 1 in use."]
}
