// What hint says of the boards that are set.
import ./player { follow_hints, game_after }

test "the hint for any boards that win is to drop, and asking isn't a drop" {
  var game = game_after(["mountain 4", "board 40 8 0"])
  expect game.answer("hint") == ["Try: drop"]
  expect game.answer("ticks") == ["Type drop first."]
  expect game.answer("mountains")[3] == "> 4  Dry Ravine     2 boards  not won yet"
}

test "a hint accepts a win with a bruise, but not a near miss" {
  var game = game_after(["mountain 2", "board 30 13 -75"])
  expect game.answer("hint") == ["Try: drop"]

  _ = game.answer("move 1 37 11 60")
  expect game.answer("hint") == ["The layout that I know doesn't use your board 1. Try: remove 1"]
}

test "hints lead to a win from a layout that has one of their boards twice" {
  var game = game_after(["mountain 4", "board 37 8 0", "board 37 8 0"])
  expect follow_hints(edit game).answer.last() == "Type mountain 1 to go on."
}
