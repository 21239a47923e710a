// Going from one mountain to another: where a win points, what's kept and what's listed.
import ../game { Game }
import ../picture
import ./player { Drop, drop_after, drop_now, follow_hints, game_after, last_line, perfect }

const all_six_won: List<Text> = [
  "You've won every mountain. The child peels the orange, and gives you half.",
  "Type wild 1 for more.",
]

fn win_wild(edit game: Game, number: Int) -> Drop {
  _ = game.answer("wild {number}")
  follow_hints(edit game)
}

test "the six can be won by hints, and not by dropping with no boards" {
  var game = Game.new()
  for number in 1..=6 {
    expect game.answer("look")[0].starts_with("Mountain {number} of 6")
    expect not drop_now(edit game).is_win()

    drop = follow_hints(edit game)
    expect drop.is_win()
    expect (drop.answer.last() == "Type next to go on.") == (number < 6)
    expect drop.answer.any(line => line.starts_with("You've won every mountain")) == (number == 6)
    if number == 6 { expect drop.answer.last_items(2) == all_six_won }
    _ = game.answer("next")
  }

  expect game.answer("look")[0] == "Wild mountain 1 of 300"
  expect follow_hints(edit game).answer.last_items(2) == [perfect, "Type next to go on."]
  expect drop_after(edit game, ["mountain 3"]).answer.last_items(2) == all_six_won
}

test "every wild mountain can be won by hints, and that doesn't win the six" {
  var game = game_after(["mountain 6"])
  for number in 1..=300 {
    allowed = (number + 99) / 100
    view = game.answer("next")
    expect view[0] == "Wild mountain {number} of 300" and view[1].starts_with("21 |")
    expect view.last() == "Boards: 0 of {allowed} in use."
    expect not drop_now(edit game).is_win()

    pointer = if number < 300 { "Type next to go on." } else { "You've won every wild mountain." }
    expect follow_hints(edit game).answer.last_items(2) == [perfect, pointer]
    expect game.answer("look").has("Boards: {allowed} of {allowed} in use.")
  }

  _ = game.answer("mountain 6")
  expect follow_hints(edit game).answer.last() == "Type mountain 1 to go on."
}

test "the first and last of each hundred allow its boards, and are lost without them" {
  var game = Game.new()
  for (number, allowed) in [(1, 1), (100, 1), (101, 2), (200, 2), (201, 3), (300, 3)] {
    expect last_line(edit game, "wild {number}") == "Boards: 0 of {allowed} in use."
    expect not drop_now(edit game).is_win()
  }
}

test "wild 300 takes three boards, and is the last mountain" {
  var game = Game.new()
  expect win_wild(edit game, 300).answer.last_items(2) == [perfect, "Type wild 1 to go on."]
  expect game.answer("remove 2").has("Boards: 2 of 3 in use.")
  expect not drop_now(edit game).is_win()
  expect game.answer("next") == ["This is the last mountain."]
}

test "a wild win points to the first unwon one after it, going round" {
  var game = Game.new()
  for (number, command) in [
    (138, "next"),
    (137, "wild 139"),
    (1, "next"),
    (300, "wild 2"),
    (299, "wild 2"),
  ] {
    expect win_wild(edit game, number).answer.last() == "Type {command} to go on."
  }
}

test "each mountain keeps its own boards and best drop" {
  var game = game_after(["board 8 13 -30", "drop", "mountain 3", "board 20 20 45"])
  expect game.answer("mountains")[..3] == [
    "  1  Snowdrift      1 board   won with 0 bruises",
    "  2  The Canyon     2 boards  not won yet",
    "> 3  The Long Wood  2 boards  not won yet",
  ]

  expect last_line(edit game, "mountain 1") == "  1: column 8, row 13, angle -30"
  expect last_line(edit game, "clear") == "Boards: 0 of 1 in use."
  expect last_line(edit game, "mountain 3") == "  1: column 20, row 20, angle 45"
}

test "a wild mountain keeps its own boards and last drop" {
  var game = Game.new(), other = Game.new()
  _ = game.answer("mountain 6")
  expect game.answer("next") == other.answer("wild 1")

  _ = follow_hints(edit game)
  view = game.answer("look")
  ticks = game.answer("ticks")
  expect view.has("Boards: 1 of 1 in use.") and view.has("The last drop: {picture.legend}")
  expect last_line(edit game, "mountain 1") == "Boards: 0 of 1 in use."
  expect game.answer("ticks") == ["Type drop first."]
  expect game.answer("wild 1") == view
  expect game.answer("ticks") == ticks
}

test "mountains lists the six, and then the wild ones that have been visited, by number" {
  var game = Game.new()
  expect win_wild(edit game, 138).answer.last() == "Type next to go on."
  expect win_wild(edit game, 137).answer.last() == "Type wild 139 to go on."
  _ = game.answer("wild 9")
  expect game.answer("mountains") == [
    "  1  Snowdrift      1 board   not won yet",
    "  2  The Canyon     2 boards  not won yet",
    "  3  The Long Wood  2 boards  not won yet",
    "  4  Dry Ravine     2 boards  not won yet",
    "  5  The Oasis      3 boards  not won yet",
    "  6  Giant's Stair  3 boards  not won yet",
    "> wild 9            1 board   not won yet",
    "  wild 137          2 boards  won with 0 bruises",
    "  wild 138          2 boards  won with 0 bruises",
  ]
}

test "a wild mountain that's only passed through by next stays in the list" {
  var game = game_after(["mountain 6", "next", "next", "wild 1", "mountain 2"])
  listed = game.answer("mountains")
  expect listed[1].starts_with("> 2 ")
  expect listed[6..]
    == ["  wild 1            1 board   not won yet", "  wild 2            1 board   not won yet"]
}

test "mountains shows the best win, which a better one replaces and a loss doesn't" {
  var game = game_after(["mountain 2", "board 30 13 -75", "drop"])
  expect game.answer("mountains")[1] == "> 2  The Canyon     2 boards  won with 1 bruise"

  expect drop_after(edit game, ["move 1 31 13 15"]).is_win()
  expect not drop_after(edit game, ["clear"]).is_win()
  expect game.answer("mountains")[1] == "> 2  The Canyon     2 boards  won with 0 bruises"
}
