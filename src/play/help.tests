// The commands that only tell the player something: help and ground.
import ../game { Game }
import ../puzzles { handmade }
import ./player { dropped, game_after }

test "help tells of the wild mountains and their boards" {
  var game = Game.new()
  lines = game.answer("help")
  expect lines.any(line => line.starts_with("wild NUMBER "))
  expect lines.has("Wild 1 to 100 allow one board, 101 to 200 two, and 201 to 300 three.")
}

test "help tells of the step between angles" {
  var game = Game.new()
  expect game.answer("help").has("A board is six columns long, and its angle is a multiple of 5:")
}

test "help tells what each zone does to the orange" {
  var game = Game.new()
  expect game.answer("help").join("\n").contains("""

    In the snow the orange is frozen, and bounces high.
      It stays frozen for 1.5 s afterward, and a hit of 15 m/s bruises it.
    In the forest the orange is wet, and sticks to all but steep slopes.
      It stays wet for 2 s afterward, and a hit of 12 m/s bruises it.
    In the desert the orange is warm, and rolls.
      It stays warm for 1 s afterward, and a hit of 8 m/s bruises it.

    """)
}

test "help gives the child's reach in meters, since two columns away can be too far" {
  drop = dropped("mountain 2", ["37 11 60"])
  expect handmade[1].mountain.child_column == 47
  expect drop.mentions("Landing place: column 45, row 1") and not drop.is_win()

  var game = Game.new()
  expect game.answer("help").last_items(2) == [
    "It can take 3 bruises. To win, get it within 2 m of the child to either side,",
    "and at most 3 m up. A column is 1 m wide, and a row is 2 m tall.",
  ]
}

test "ground lists the corners and the child's column" {
  var game = game_after(["mountain 2"])
  expect game.answer("ground") == [
    "column 0, row 20, snow",
    "column 4, row 20, snow",
    "column 4, row 18, snow",
    "column 18, row 14, forest",
    "column 28, row 12, desert",
    "column 40, row 11, desert",
    "column 41, row 1, desert",
    "column 53, row 1, desert",
    "column 54, row 7, desert",
    "column 72, row 5, desert",
    "The child is in column 47.",
  ]

  expect game.answer("help").any(line => line.starts_with("ground "))
}
