import ./play/player {
  Drop, drop_after, drop_now, dropped, follow_hints, game_after, last_line, perfect,
}

test "the six can be won by hints, and not by dropping with no boards" {
  var game = Game.new()
  for number in 1..=6 {
    expect game.answer("look")[0].starts_with("Mountain {number} of 6")
    expect not drop_now(edit game).is_win()

    drop = follow_hints(edit game)
    expect drop.is_win()
    expect (drop.answer.last() == "Type next to go on.") == (number < 6)
    expect drop.answer.any(line => line.starts_with("You've won every mountain")) == (number == 6)
    if number == 6 { expect drop.answer.last_items(2) == all_six_won }
    _ = game.answer("next")
  }

  expect game.answer("look")[0] == "Wild mountain 1 of 300"
  expect follow_hints(edit game).answer.last_items(2) == [perfect, "Type next to go on."]
  expect drop_after(edit game, ["mountain 3"]).answer.last_items(2) == all_six_won
}

const all_six_won: List<Text> = [
  "You've won every mountain. The child peels the orange, and gives you half.",
  "Type wild 1 for more.",
]

test "every wild mountain can be won by hints, and that doesn't win the six" {
  var game = game_after(["mountain 6"])
  for number in 1..=300 {
    allowed = (number + 99) / 100
    view = game.answer("next")
    expect view[0] == "Wild mountain {number} of 300" and view[1].starts_with("21 |")
    expect view.last() == "Boards: 0 of {allowed} in use."
    expect not drop_now(edit game).is_win()

    pointer = if number < 300 { "Type next to go on." } else { "You've won every wild mountain." }
    expect follow_hints(edit game).answer.last_items(2) == [perfect, pointer]
    expect game.answer("look").has("Boards: {allowed} of {allowed} in use.")
  }

  _ = game.answer("mountain 6")
  expect follow_hints(edit game).answer.last() == "Type mountain 1 to go on."
}

test "the first and last of each hundred allow its boards, and are lost without them" {
  var game = Game.new()
  for (number, allowed) in [(1, 1), (100, 1), (101, 2), (200, 2), (201, 3), (300, 3)] {
    expect last_line(edit game, "wild {number}") == "Boards: 0 of {allowed} in use."
    expect not drop_now(edit game).is_win()
  }
}

fn win_wild(edit game: Game, number: Int) -> Drop {
  _ = game.answer("wild {number}")
  follow_hints(edit game)
}

test "wild 300 takes three boards, and is the last mountain" {
  var game = Game.new()
  expect win_wild(edit game, 300).answer.last_items(2) == [perfect, "Type wild 1 to go on."]
  expect game.answer("remove 2").has("Boards: 2 of 3 in use.")
  expect not drop_now(edit game).is_win()
  expect game.answer("next") == ["This is the last mountain."]
}

test "a wild win points to the first unwon one after it, going round" {
  var game = Game.new()
  for (number, command) in [
    (138, "next"),
    (137, "wild 139"),
    (1, "next"),
    (300, "wild 2"),
    (299, "wild 2"),
  ] {
    expect win_wild(edit game, number).answer.last() == "Type {command} to go on."
  }
}

test "mountains lists the six, and then the wild ones that have been visited, by number" {
  var game = Game.new()
  expect win_wild(edit game, 138).answer.last() == "Type next to go on."
  expect win_wild(edit game, 137).answer.last() == "Type wild 139 to go on."
  _ = game.answer("wild 9")
  expect game.answer("mountains") == [
    "  1  Snowdrift      1 board   not won yet",
    "  2  The Canyon     2 boards  not won yet",
    "  3  The Long Wood  2 boards  not won yet",
    "  4  Dry Ravine     2 boards  not won yet",
    "  5  The Oasis      3 boards  not won yet",
    "  6  Giant's Stair  3 boards  not won yet",
    "> wild 9            1 board   not won yet",
    "  wild 137          2 boards  won with 0 bruises",
    "  wild 138          2 boards  won with 0 bruises",
  ]
}

test "a wild mountain that's only passed through by next stays in the list" {
  var game = game_after(["mountain 6", "next", "next", "wild 1", "mountain 2"])
  listed = game.answer("mountains")
  expect listed[1].starts_with("> 2 ")
  expect listed[6..]
    == ["  wild 1            1 board   not won yet", "  wild 2            1 board   not won yet"]
}

test "a wild mountain keeps its own boards and last drop" {
  var game = Game.new(), other = Game.new()
  _ = game.answer("mountain 6")
  expect game.answer("next") == other.answer("wild 1")

  _ = follow_hints(edit game)
  view = game.answer("look")
  ticks = game.answer("ticks")
  expect view.has("Boards: 1 of 1 in use.") and view.has("The last drop: {picture.legend}")
  expect last_line(edit game, "mountain 1") == "Boards: 0 of 1 in use."
  expect game.answer("ticks") == ["Type drop first."]
  expect game.answer("wild 1") == view
  expect game.answer("ticks") == ticks
}

test "help tells of the wild mountains and their boards" {
  var game = Game.new()
  lines = game.answer("help")
  expect lines.any(line => line.starts_with("wild NUMBER "))
  expect lines.has("Wild 1 to 100 allow one board, 101 to 200 two, and 201 to 300 three.")
}

test "hints lead to a win from a layout that has one of their boards twice" {
  var game = game_after(["mountain 4", "board 37 8 0", "board 37 8 0"])
  expect follow_hints(edit game).answer.last() == "Type mountain 1 to go on."
}

test "the hint for any boards that win is to drop, and asking isn't a drop" {
  var game = game_after(["mountain 4", "board 40 8 0"])
  expect game.answer("hint") == ["Try: drop"]
  expect game.answer("ticks") == ["Type drop first."]
  expect game.answer("mountains")[3] == "> 4  Dry Ravine     2 boards  not won yet"
}

test "a hint accepts a win with a bruise, but not a near miss" {
  var game = game_after(["mountain 2", "board 30 13 -75"])
  expect game.answer("hint") == ["Try: drop"]

  _ = game.answer("move 1 37 11 60")
  expect game.answer("hint") == ["The layout that I know doesn't use your board 1. Try: remove 1"]
}

test "each mountain keeps its own boards and best drop" {
  var game = game_after(["board 8 13 -30", "drop", "mountain 3", "board 20 20 45"])
  expect game.answer("mountains")[..3] == [
    "  1  Snowdrift      1 board   won with 0 bruises",
    "  2  The Canyon     2 boards  not won yet",
    "> 3  The Long Wood  2 boards  not won yet",
  ]

  expect last_line(edit game, "mountain 1") == "  1: column 8, row 13, angle -30"
  expect last_line(edit game, "clear") == "Boards: 0 of 1 in use."
  expect last_line(edit game, "mountain 3") == "  1: column 20, row 20, angle 45"
}

test "mountains shows the best win, which a better one replaces and a loss doesn't" {
  var game = game_after(["mountain 2", "board 30 13 -75", "drop"])
  expect game.answer("mountains")[1] == "> 2  The Canyon     2 boards  won with 1 bruise"

  expect drop_after(edit game, ["move 1 31 13 15"]).is_win()
  expect not drop_after(edit game, ["clear"]).is_win()
  expect game.answer("mountains")[1] == "> 2  The Canyon     2 boards  won with 0 bruises"
}

test "a line that can't be obeyed gets a reason, and changes nothing" {
  (line, reason) = each(
    ("mountain 0", "The mountains are 1 to 6."),
    ("mountain 7", "The mountains are 1 to 6."),
    ("mountain -1", "The mountains are 1 to 6."),
    ("mountain 99999999999999999999", "Type mountain NUMBER, as in: mountain 2"),
    ("wild 0", "The wild mountains are 1 to 300."),
    ("wild -1", "The wild mountains are 1 to 300."),
    ("wild 301", "The wild mountains are 1 to 300."),
    ("wild 99999999999999999999", "The wild mountains are 1 to 300."),
    ("wild -99999999999999999999", "The wild mountains are 1 to 300."),
    ("wild", "Type wild NUMBER, as in: wild 137"),
    ("wild x", "Type wild NUMBER, as in: wild 137"),
    ("wild 1 2", "Type wild NUMBER, as in: wild 137"),
    ("wild 1.5", "Type wild NUMBER, as in: wild 137"),
    ("wild 99999999999999999999x", "Type wild NUMBER, as in: wild 137"),
    ("ticks", "Type drop first."),
    ("remove 1", "There's no board with that number."),
    ("remove -1", "There's no board with that number."),
    ("remove 99999999999999999999", "Type remove NUMBER, as in: remove 1"),
    ("board 10 1 0", "That board would be wholly underground."),
    ("board 10 15 7", "An angle is a multiple of 5 from -90 to 90."),
    ("board 10 15 95", "An angle is a multiple of 5 from -90 to 90."),
    ("board 10 15 -95", "An angle is a multiple of 5 from -90 to 90."),
    ("board 10 15 2.5", "An angle is a multiple of 5 from -90 to 90."),
  )

  var game = Game.new()
  expect game.answer(line) == [reason]
  expect game.opening() == Game.new().opening()

  listed = game.answer("mountains")
  expect listed.size == 6 and listed[0].starts_with("> 1 ")
}

test "help gives the child's reach in meters, since two columns away can be too far" {
  drop = dropped("mountain 2", ["37 11 60"])
  expect handmade[1].mountain.child_column == 47
  expect drop.mentions("Landing place: column 45, row 1") and not drop.is_win()

  var game = Game.new()
  expect game.answer("help").last_items(2) == [
    "It can take 3 bruises. To win, get it within 2 m of the child to either side,",
    "and at most 3 m up. A column is 1 m wide, and a row is 2 m tall.",
  ]
}

test "help tells what each zone does to the orange" {
  var game = Game.new()
  expect game.answer("help").join("\n").contains("""

    In the snow the orange is frozen, and bounces high.
      It stays frozen for 1.5 s afterward, and a hit of 15 m/s bruises it.
    In the forest the orange is wet, and sticks to all but steep slopes.
      It stays wet for 2 s afterward, and a hit of 12 m/s bruises it.
    In the desert the orange is warm, and rolls.
      It stays warm for 1 s afterward, and a hit of 8 m/s bruises it.

    """)
}

test "ground lists the corners and the child's column" {
  var game = game_after(["mountain 2"])
  expect game.answer("ground") == [
    "column 0, row 20, snow",
    "column 4, row 20, snow",
    "column 4, row 18, snow",
    "column 18, row 14, forest",
    "column 28, row 12, desert",
    "column 40, row 11, desert",
    "column 41, row 1, desert",
    "column 53, row 1, desert",
    "column 54, row 7, desert",
    "column 72, row 5, desert",
    "The child is in column 47.",
  ]

  expect game.answer("help").any(line => line.starts_with("ground "))
}

test "help tells of the step between angles" {
  var game = Game.new()
  expect game.answer("help").has("A board is six columns long, and its angle is a multiple of 5:")
}

test "a board that would win wild 117 alone gets a reason, and changes nothing" {
  reason: List<Text> = ["That board would win alone, and this mountain takes more than one."]
  var game = Game.new()
  bare = game.answer("wild 117")
  expect game.answer("board 5 17 -25") == reason
  expect game.answer("look") == bare

  view = game.answer("board 5 17 -20")
  expect view.last() == "  1: column 5, row 17, angle -20"
  expect game.answer("move 1 5 17 -25") == reason
  expect game.answer("board 5 17 -25") == reason
  expect game.answer("look") == view
  expect game.answer("ticks") == ["Type drop first."]

  _ = game.answer("clear")
  expect last_line(edit game, "board 30 15 0") == "  1: column 30, row 15, angle 0"
  expect game.answer("board 5 17 -25") == reason
}

test "the other reasons to refuse a board come before its winning alone" {
  var game = game_after(["wild 117", "board 30 15 0", "board 70 21 0"])
  expect game.answer("board 5 17 -25") == ["All of your boards are in use. Move or remove one."]
  expect game.answer("move 3 5 17 -25") == ["There's no board with that number."]
  expect game.answer("move 2 5 17 -25")
    == ["That board would win alone, and this mountain takes more than one."]
}

test "the report tells of a board by its new number once an earlier one is removed" {
  summary = "Bruises: 0. Condition: warm. Landing place: column 65, row 1, in the desert."
  var game = game_after(["mountain 4", "board 70 21 0", "board 40 8 0"])
  before = drop_now(edit game)
  expect before.answer.has("  4.60 s  column 38, row 8   hits board 2 at 5 m/s")
  expect before.is_win() and before.summary() == summary

  after = drop_after(edit game, ["remove 1"])
  expect after.answer.has("  4.60 s  column 38, row 8   hits board 1 at 5 m/s")
  expect after.is_win() and after.summary() == summary
}

test "a board may go through the child, and a hit on it in the child's reach bruises" {
  drop = dropped("mountain 4", ["40 8 0", "67 1 0"])
  expect drop.answer.has("  6.60 s  column 65, row 1   hits board 2 at 16 m/s: 2 bruises")
  expect drop.is_win() and drop.summary().starts_with("Bruises: 2.")
}

test "the last drop's trail stays in the picture when its board is cleared" {
  var game = game_after(["board 8 13 -30", "drop"])
  view = game.answer("clear")
  expect view.has("13 |#####  *      ****")
  expect view.last_items(2) == ["The last drop: {picture.legend}", "Boards: 0 of 1 in use."]
}

type Number = Int where 0 <= it <= 7
type WildNumber = Int where 0 <= it <= 301
type Word = drop | ticks | look | ground | hint | mountains | next | clear | help

type Step =
  | say(Word)
  | add(Board)
  | shift(Number, Board)
  | remove(Number)
  | go(Number)
  | go_wild(WildNumber)

fn typed(step: Step) -> Text {
  match step {
    :say(word) => word.name
    :add(plank) => "board {plank.column} {plank.row} {plank.angle}"
    :shift(number, plank) => "move {number} {plank.column} {plank.row} {plank.angle}"
    :remove(number) => "remove {number}"
    :go(number) => "mountain {number}"
    :go_wild(number) => "wild {number}"
  }
}

test "whatever came before, answers fit a terminal and the hints still win" (steps: [Step; 12]) {
  var game = Game.new()
  for step in steps {
    answer = game.answer(typed(step))
    expect answer.size > 0 and answer.all(line => line.size <= 80 and not line.has('\n'))
  }

  expect follow_hints(edit game).is_win()
}

// What the player has been told of one mountain.
data Told { boards: List<Board> = [], dropped: List<Board>? = none }

// Boards that matter to the falls, so that tracing the wrong ones would show.
const useful = (handmade + [wild_puzzles[0], wild_puzzles[299]]).flat_map(puzzle => puzzle.solution)

type Play =
  | drop
  | ticks
  | clear
  | add(u8)
  | shift(Number, u8)
  | remove(Number)
  | go(Number)
  | go_wild(Bool)

test "drop and ticks show the fall of the boards that the player has set" (plays: [Play; 12]) {
  var game = Game.new(), current = 0, model = List.filled(puzzles.size, Told {})
  for play in plays[..] + [Play.drop, Play.ticks] {
    land = puzzles[current].mountain
    edit told = model[current]
    match play {
      :drop => {
        traced = fall.trace(land, told.boards)
        answer = game.answer("drop").join("\n")
        expect answer.starts_with(picture.draw(land, told.boards, traced).join("\n"))
        expect answer.contains(report.story(land, told.boards, traced).join("\n"))
        told.dropped = told.boards
      }
      :ticks => if told.dropped is some(boards) {
        expect game.answer("ticks") == report.ticks(fall.trace(land, boards))
      }
      :clear => {
        _ = game.answer("clear")
        told.boards.clear()
      }
      :add(choice) => {
        plank = useful[Int(choice) % useful.size]
        _ = game.answer(typed(:add(plank)))
        if told.boards.size < land.max_boards and land.obstacle_to(plank) is none {
          told.boards.push(plank)
        }
      }
      :shift(number, choice) => {
        plank = useful[Int(choice) % useful.size]
        _ = game.answer(typed(:shift(number, plank)))
        if 1 <= number <= told.boards.size and land.obstacle_to(plank) is none {
          told.boards[number - 1] = plank
        }
      }
      :remove(number) => {
        _ = game.answer(typed(:remove(number)))
        if 1 <= number <= told.boards.size { _ = told.boards.remove(number - 1) }
      }
      :go(number) => {
        _ = game.answer(typed(:go(number)))
        if 1 <= number <= handmade.size { current = number - 1 }
      }
      :go_wild(is_first) => {
        number = if is_first { 1 } else { 300 }
        _ = game.answer(typed(:go_wild(number)))
        current = 6 + number - 1
      }
    }
  }
}
