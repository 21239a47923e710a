// Rules for any command, and any run of commands. The tests of each topic are in play/.
import ./play/player { follow_hints }
import ./puzzles { handmade }
import ./wild { wild_puzzles }

test "a line that can't be obeyed gets a reason, and changes nothing" {
  (line, reason) = each(
    ("mountain 0", "The mountains are 1 to 6."),
    ("mountain 7", "The mountains are 1 to 6."),
    ("mountain -1", "The mountains are 1 to 6."),
    ("mountain 99999999999999999999", "Type mountain NUMBER, as in: mountain 2"),
    ("wild 0", "The wild mountains are 1 to 300."),
    ("wild -1", "The wild mountains are 1 to 300."),
    ("wild 301", "The wild mountains are 1 to 300."),
    ("wild 99999999999999999999", "The wild mountains are 1 to 300."),
    ("wild -99999999999999999999", "The wild mountains are 1 to 300."),
    ("wild", "Type wild NUMBER, as in: wild 137"),
    ("wild x", "Type wild NUMBER, as in: wild 137"),
    ("wild 1 2", "Type wild NUMBER, as in: wild 137"),
    ("wild 1.5", "Type wild NUMBER, as in: wild 137"),
    ("wild 99999999999999999999x", "Type wild NUMBER, as in: wild 137"),
    ("ticks", "Type drop first."),
    ("remove 1", "There's no board with that number."),
    ("remove -1", "There's no board with that number."),
    ("remove 99999999999999999999", "Type remove NUMBER, as in: remove 1"),
    ("board 10 1 0", "That board would be wholly underground."),
    ("board 10 15 7", "An angle is a multiple of 5 from -90 to 90."),
    ("board 10 15 95", "An angle is a multiple of 5 from -90 to 90."),
    ("board 10 15 -95", "An angle is a multiple of 5 from -90 to 90."),
    ("board 10 15 2.5", "An angle is a multiple of 5 from -90 to 90."),
  )

  var game = Game.new()
  expect game.answer(line) == [reason]
  expect game.opening() == Game.new().opening()

  listed = game.answer("mountains")
  expect listed.size == 6 and listed[0].starts_with("> 1 ")
}

type Number = Int where 0 <= it <= 7
type WildNumber = Int where 0 <= it <= 301
type Word = drop | ticks | look | ground | hint | mountains | next | clear | help

type Step =
  | say(Word)
  | add(Board)
  | shift(Number, Board)
  | remove(Number)
  | go(Number)
  | go_wild(WildNumber)

fn typed(step: Step) -> Text {
  match step {
    :say(word) => word.name
    :add(plank) => "board {plank.column} {plank.row} {plank.angle}"
    :shift(number, plank) => "move {number} {plank.column} {plank.row} {plank.angle}"
    :remove(number) => "remove {number}"
    :go(number) => "mountain {number}"
    :go_wild(number) => "wild {number}"
  }
}

test "whatever came before, answers fit a terminal and the hints still win" (steps: [Step; 12]) {
  var game = Game.new()
  for step in steps {
    answer = game.answer(typed(step))
    expect answer.size > 0 and answer.all(line => line.size <= 80 and not line.has('\n'))
  }

  expect follow_hints(edit game).is_win()
}

// What the player has been told of one mountain.
data Told { boards: List<Board> = [], dropped: List<Board>? = none }

// Boards that matter to the falls, so that tracing the wrong ones would show.
const useful = (handmade + [wild_puzzles[0], wild_puzzles[299]]).flat_map(puzzle => puzzle.solution)

type Play =
  | drop
  | ticks
  | clear
  | add(u8)
  | shift(Number, u8)
  | remove(Number)
  | go(Number)
  | go_wild(Bool)

test "drop and ticks show the fall of the boards that the player has set" (plays: [Play; 12]) {
  var game = Game.new(), current = 0, model = List.filled(puzzles.size, Told {})
  for play in plays[..] + [Play.drop, Play.ticks] {
    land = puzzles[current].mountain
    edit told = model[current]
    match play {
      :drop => {
        traced = fall.trace(land, told.boards)
        answer = game.answer("drop").join("\n")
        expect answer.starts_with(picture.draw(land, told.boards, traced).join("\n"))
        expect answer.contains(report.story(land, told.boards, traced).join("\n"))
        told.dropped = told.boards
      }
      :ticks => if told.dropped is some(boards) {
        expect game.answer("ticks") == report.ticks(fall.trace(land, boards))
      }
      :clear => {
        _ = game.answer("clear")
        told.boards.clear()
      }
      :add(choice) => {
        plank = useful[Int(choice) % useful.size]
        _ = game.answer(typed(:add(plank)))
        if told.boards.size < land.max_boards and land.obstacle_to(plank) is none {
          told.boards.push(plank)
        }
      }
      :shift(number, choice) => {
        plank = useful[Int(choice) % useful.size]
        _ = game.answer(typed(:shift(number, plank)))
        if 1 <= number <= told.boards.size and land.obstacle_to(plank) is none {
          told.boards[number - 1] = plank
        }
      }
      :remove(number) => {
        _ = game.answer(typed(:remove(number)))
        if 1 <= number <= told.boards.size { _ = told.boards.remove(number - 1) }
      }
      :go(number) => {
        _ = game.answer(typed(:go(number)))
        if 1 <= number <= handmade.size { current = number - 1 }
      }
      :go_wild(is_first) => {
        number = if is_first { 1 } else { 300 }
        _ = game.answer(typed(:go_wild(number)))
        current = 6 + number - 1
      }
    }
  }
}
