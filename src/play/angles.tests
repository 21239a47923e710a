// Boards in steps of 5 degrees, which act at their true angle.
import ../game { Game }
import ./player { drop_after, drop_now, dropped, game_after, last_line, perfect }

test "a board is listed at the angle that was typed, but for -90" {
  var game = Game.new()
  expect last_line(edit game, "board 10 15 10") == "  1: column 10, row 15, angle 10"
  expect last_line(edit game, "move 1 10 15 -85") == "  1: column 10, row 15, angle -85"
  expect last_line(edit game, "move 1 10 15 -90") == "  1: column 10, row 15, angle 90"
}

test "an upright board gives the same fall whether it's typed as 90 or -90" {
  drops =
    ["90", "-90"].map(angle => dropped("mountain 5", ["25 11 75", "25 11 {angle}", "25 12 -45"]))
  expect drops[0] == drops[1]
}

test "a board's true angle decides whether it's underground or through the picnic" {
  var game = Game.new()
  expect game.answer("board 16 10 -15") == ["That board would be wholly underground."]
  expect last_line(edit game, "board 16 10 -20") == "  1: column 16, row 10, angle -20"
  expect game.answer("move 1 1 18 20") == ["That board would go through the picnic."]
  expect last_line(edit game, "look") == "  1: column 16, row 10, angle -20"
  expect last_line(edit game, "move 1 1 18 15") == "  1: column 1, row 18, angle 15"
}

test "-35 wins the first mountain from a place where -30 and -45 lose" {
  var game = Game.new()
  expect last_line(edit game, "board 4 16 -35") == "  1: column 4, row 16, angle -35"
  expect game.answer("hint") == ["Try: drop"]

  drop = drop_now(edit game)
  expect drop.answer.any(
    line => line.starts_with("  1.00 s") and line.ends_with("board 1 at 7 m/s")
  )
  expect drop.summary()
    == "Bruises: 0. Condition: warm. Landing place: column 64, row 1, in the desert."
  expect drop.is_win()

  for (angle, column) in [(-30, 13), (-45, 15)] {
    loss = drop_after(edit game, ["move 1 4 16 {angle}"])
    expect not loss.is_win() and loss.summary().contains("column {column},")
  }
}

test "-40 wins wild 75 from a place where -45 loses" {
  var game = game_after(["wild 75", "board 6 19 -40"])
  drop = drop_now(edit game)
  expect drop.answer.has(perfect) and drop.mentions("place: column 64, row 4,")

  loss = drop_after(edit game, ["move 1 6 19 -45"])
  expect not loss.is_win() and loss.summary().contains("column 7,")
}

test "-25 and 65 win wild 137 from places where -30 and 65 lose" {
  var game = game_after(["wild 137", "board 8 17 -25", "board 23 10 65"])
  drop = drop_now(edit game)
  expect drop.summary()
    == "Bruises: 0. Condition: wet. Landing place: column 58, row 4, in the forest."
  expect drop.is_win()

  loss = drop_after(edit game, ["move 1 8 17 -30"])
  expect not loss.is_win()
  expect loss.summary().starts_with("Bruises: 1.") and loss.summary().contains("column 34,")
}
