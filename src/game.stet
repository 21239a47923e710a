// Answers each of the player's commands with lines of text.
import ./attempt { Attempt, Refusal }
import ./board { Board }
import ./command { Command, Mistake }
import ./condition { Zone, ticks_per_second }
import ./fall
import ./geometry { meter }
import ./mountain { Mountain, reach_across, reach_up }
import ./numbering { Series, series_and_number }
import ./picture
import ./puzzles { Puzzle, needs_several_from_wild_101, puzzles }
import ./report

// There's an attempt for each puzzle, so the player can leave a mountain and come back to it.
pub type Game {
  attempts: List<Attempt>,
  current: Size = 0,
  visited: Set<Int> = Set.of([0]),
  pub readonly is_over: Bool = false,
}
  claim @current < @attempts.size and @attempts.size == puzzles.size
  claim every index, here in @attempts { here.mountain == puzzles[index].mountain }
  claim @visited.has(@current)

pub fn Game.new() -> Game {
  Game { attempts: puzzles.map(puzzle => Attempt.new(puzzle.mountain)) }
}

pub fn Game.opening(self) -> List<Text> {
  welcome: List<Text> = [
    "AN ORANGE DOWN THE MOUNTAIN",
    "An orange slips from the picnic, and a child is waiting at the bottom.",
    "Type drop to let it go, board 7 14 -15 to set a board, or help.",
    "",
  ]

  welcome + @view()
}

pub fn Game.answer(edit self, line: Str) -> List<Text> uses nothing {
  @obey(command.parse(line) else return []) catch problem {
    match problem {
      Mistake(mistake) => [mistake.message]
      Refusal(refusal) => [refusal.message]
    }
  }
}

fn Game.obey(edit self, order: Command) -> List<Text> {
  claim if fails or order is :ground | :hint { self == old self }
  claim every index in 0..@attempts.size {
    if index != old @current { @attempts[index] == (old @attempts)[index] }
  }

  // The player's drop is of this mountain, with the boards that are set on it now.
  claim if order is :drop {
    here = (old @attempts)[old @current]
    @attempts[@current].last_fall == fall.trace(here.mountain, here.boards)
  }

  // So is the drop that a hint has in mind.
  claim if succeeds and order is :hint {
    here = @attempts[@current]
    result.has("Try: drop") == (fall.trace(here.mountain, here.boards).ending == :caught)
  }

  // No single board wins wild 101 to 300.
  claim if order is :drop and @current >= 6 + 100 and @attempts[@current].boards.size == 1 {
    @attempts[@current].last_fall is some(traced) and traced.ending != :caught
  }

  // A number is always the same mountain, whatever came before.
  claim if order is :choose_mountain(number) { succeeds == (1 <= number <= 6) }
  claim if succeeds and order is :choose_mountain(number) {
    @attempts[@current].mountain == puzzles[number - 1].mountain
  }

  claim if order is :choose_wild(number) { succeeds == (1 <= number <= 300) }
  claim if succeeds and order is :choose_wild(number) {
    @attempts[@current].mountain == puzzles[6 + number - 1].mountain
  }

  match order {
    :add_board(plank) => @attempts[@current].add(plank)
    :move_board(number, plank) => @attempts[@current].move(number, plank)
    :remove_board(number) => @attempts[@current].remove(number)
    :clear => @attempts[@current].clear()
    :look => {}
    :choose_mountain(number) =>
      @go_to(Series.handmade.index_of(number) else fail Mistake.no_such_mountain)
    :choose_wild(number) => @go_to(Series.wild.index_of(number) else fail Mistake.no_such_wild)
    :next_mountain => {
      if @current + 1 == puzzles.size { fail Mistake.no_next_mountain }
      @go_to(@current + 1)
    }
    :drop => {
      proof needs_several_from_wild_101(@current)
      here = @attempts[@current]
      prove if here.boards.size == 1 { here.boards == [here.boards[0]] }
      return @drop_orange()
    }
    :ticks => return report.ticks(@attempts[@current].last_fall else fail Mistake.no_drop_yet)
    :ground => return ground_list(@attempts[@current].mountain)
    :hint => return [hint(puzzles[@current], @attempts[@current].boards)]
    :list_mountains => return @mountain_list()
    :help => return help()
    :quit => {
      @is_over = true
      return []
    }
  }

  @view()
}

fn Game.go_to(edit self, index: Size) {
  require index < @attempts.size

  @current = index
  @visited.add(index)
}

// The last drop's trail stays in the picture while boards are moved, as something to aim by.
fn Game.view(self) -> List<Text> {
  here = @attempts[@current]
  (series, number) = series_and_number(@current)
  heading = match series {
    :handmade => "Mountain {number} of {series.size}: {here.mountain.name}"
    :wild => "Wild mountain {number} of {series.size}"
  }

  var lines: List<Text> = [heading]
  if puzzles[@current].story is some(story) { lines.push(story) }
  lines += picture.draw(here.mountain, here.boards, here.last_fall)
  if here.last_fall is not none { lines.push("The last drop: {picture.legend}") }
  lines.push("Boards: {here.boards.size} of {here.mountain.max_boards} in use.")
  for index, plank in here.boards {
    lines.push("  {index + 1}: column {plank.column}, row {plank.row}, angle {plank.angle}")
  }

  lines
}

fn Game.drop_orange(edit self) -> List<Text> {
  traced = @attempts[@current].drop_orange()
  here = @attempts[@current]
  var lines = picture.draw(here.mountain, here.boards, traced)
  lines.push("This drop: {picture.legend}")
  lines += report.story(here.mountain, here.boards, traced)
  if traced.ending == :caught { lines += @what_comes_next() }
  lines
}

fn Game.what_comes_next(self) -> List<Text> {
  (series, _) = series_and_number(@current)
  [@way_to(@next_unwon(series) else return all_won(series))]
}

// The six are meant to be won in order. The wild ones go on from this one, and then round again.
fn Game.next_unwon(self, series: Series) -> Int? {
  match series {
    :handmade => @first_unwon(series.start, series.end())
    :wild => @first_unwon(@current, series.end()) else @first_unwon(series.start, @current)
  }
}

fn Game.first_unwon(self, from: Int, to: Int) -> Int? {
  from + try @attempts[from..to].find_where(entry => entry.fewest_bruises is none)
}

fn Game.way_to(self, index: Int) -> Text {
  if index == @current + 1 { return "Type next to go on." }
  (series, number) = series_and_number(index)
  "Type {series.command} {number} to go on."
}

table all_won(series: Series) -> List<Text> {
  :handmade => [
    "You've won every mountain. The child peels the orange, and gives you half.",
    "Type wild 1 for more.",
  ]
  :wild     => ["You've won every wild mountain."]
}

fn Game.mountain_list(self) -> List<Text> {
  var lines = List<Text>()
  for index, entry in @attempts {
    (series, number) = series_and_number(index)
    if series is :wild and not @visited.has(index) { continue }

    marker = if index == @current { ">" } else { " " }
    label = if series is :wild { entry.mountain.name } else { "{number}  {entry.mountain.name}" }
    allowance = entry.mountain.max_boards.with_noun("board", "boards")
    best = match entry.fewest_bruises {
      none => "not won yet"
      some(bruises) => "won with {bruises.with_noun("bruise", "bruises")}"
    }

    lines.push("{marker} {label.pad_end(18)}{allowance.pad_end(10)}{best}")
  }

  lines
}

fn ground_list(land: Mountain) -> List<Text> {
  corners = land.ground.map(at => "column {at.column}, row {at.row}, {at.zone.name}")
  corners + ["The child is in column {land.child_column}."]
}

// Leads to the solution a command at a time, starting with the boards that aren't part of it.
fn hint(puzzle: Puzzle, boards: [Board]) -> Text {
  // It never rejects boards that win, or suggests a drop that loses.
  claim (result == "Try: drop") == (fall.trace(puzzle.mountain, boards).ending == :caught)

  if fall.trace(puzzle.mountain, boards).ending == :caught { return "Try: drop" }

  solution = puzzle.solution
  for index, plank in boards {
    if not solution.has(plank) or boards[..index].has(plank) {
      return "The layout that I know doesn't use your board {index + 1}. Try: remove {index + 1}"
    }
  }

  missing = solution.first_where(plank => not boards.has(plank)) else panic("the solution wins")
  "Try: board {missing.column} {missing.row} {missing.angle}"
}

const commands = """
  board COLUMN ROW ANGLE        set a board, with its middle at that place
  move NUMBER COLUMN ROW ANGLE  move a board
  remove NUMBER                 take a board away
  clear                         take them all away
  drop                          let the orange go
  ticks                         list the last drop's positions and speeds
  look                          show the mountain again
  ground                        list the ground's corners and the child's column
  hint                          suggest a step toward a win
  mountains                     list the mountains and your best drops
  mountain NUMBER, next         go to another mountain
  wild NUMBER                   go to one of the 300 wild mountains
  help, quit

  Wild 1 to 100 allow one board, 101 to 200 two, and 201 to 300 three.

  A board is six columns long, and its angle is a multiple of 5:
  0 is level, 45 is /, -45 is \\ and 90 is upright.
  """

fn help() -> List<Text> {
  var lines = commands.lines().map(line => "{line}")
  lines.push("")
  for zone in Zone.all {
    state = zone.condition
    seconds = F64(state.linger) / F64(ticks_per_second)
    lines.push("In the {zone.name} the orange is {state.name}, and {habit(zone)}.")
    lines.push(
      "  It stays {state.name} for {seconds} s afterward, and a hit of {state.firmness} m/s bruises it."
    )
  }

  (across, up) = (reach_across / meter, reach_up / meter)
  lines + [
    "It can take {fall.max_bruises} bruises. To win, get it within {across} m of the child to either side,",
    "and at most {up} m up. A column is 1 m wide, and a row is 2 m tall.",
  ]
}

table habit(zone: Zone) -> Str {
  :snow   => "bounces high"
  :forest => "sticks to all but steep slopes"
  :desert => "rolls"
}
