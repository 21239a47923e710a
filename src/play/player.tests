// The tests in this folder play the game by typing its commands, with these helpers.
import ../game { Game }

pub const perfect = "The child catches a perfect orange. You win!"

fn type_lines(edit game: Game, lines: [Text]) {
  for line in lines { _ = game.answer(line) }
}

pub fn game_after(lines: [Text]) -> Game {
  var game = Game.new()
  type_lines(edit game, lines)
  game
}

pub fn last_line(edit game: Game, line: Str) -> Text { game.answer(line).last() else "" }

// The answer to `drop`, and the ticks that are listed after it.
pub data Drop { answer: List<Text>, ticks: List<Tick> }

pub fn drop_after(edit game: Game, lines: [Text]) -> Drop {
  type_lines(edit game, lines)
  drop_now(edit game)
}

pub fn drop_now(edit game: Game) -> Drop {
  answer = game.answer("drop")
  ticks = game.answer("ticks")[2..].map(line => parse_tick(line))
  for i, tick in ticks { expect tick.number == i }
  Drop { answer, ticks }
}

// Drops the orange in a new game. Each place is a board's column, row and angle.
pub fn dropped(mountain_command: Str, places: [Str]) -> Drop {
  var game = game_after([mountain_command])
  drop_after(edit game, places.map(place => "board {place}"))
}

// Types what each hint suggests, as far as the drop.
pub fn follow_hints(edit game: Game) -> Drop {
  for _ in 0..7 {
    advice = last_line(edit game, "hint")
    (_, some(suggestion)) = advice.cut_text("Try: ") else panic("a hint suggests a command")
    if suggestion == "drop" { return drop_now(edit game) }
    _ = game.answer(suggestion)
  }

  panic("three removals and three boards are enough")
}

pub fn Drop.mentions(self, words: Str) -> Bool { @answer.any(line => line.contains(words)) }

pub fn Drop.is_win(self) -> Bool { @mentions("You win!") }

// The line with the bruises, the condition and the landing place.
pub fn Drop.summary(self) -> Text {
  @answer.first_where(line => line.starts_with("Bruises: ")) else panic("a drop is summed up")
}

pub fn Drop.last_tick(self) -> Tick { @ticks[@ticks.size - 1] }

pub data Tick { number: Int, x: Int, y: Int, x_speed: Int, y_speed: Int, condition: Text }

pub fn Tick.position(self) -> (Int, Int) { (@x, @y) }

fn parse_tick(line: Str) -> Tick {
  words = line.words().list()
  [number, x, y, x_speed, y_speed] =
    words.filter_map(word => word.to_int()) else panic("a tick has five numbers")
  Tick { number, x, y, x_speed, y_speed, condition: words[5] }
}
