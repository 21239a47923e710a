// The player's work on one mountain: the boards that are set, the last drop and the best one.
import ./board { Board }
import ./fall { Fall }
import ./mountain { Mountain }

pub type Attempt {
  pub readonly mountain: Mountain,
  pub readonly boards: List<Board> = [],
  pub readonly last_fall: Fall? = none,
  pub readonly fewest_bruises: Int? = none,  // Among the drops that won.
}
  claim @boards.size <= @mountain.max_boards
  claim every plank in @boards { is_legal(@mountain, plank) }

pub table Refusal | message: Str {
  out_of_boards   | "All of your boards are in use. Move or remove one."
  no_such_board   | "There's no board with that number."
  underground     | "That board would be wholly underground."
  on_the_picnic   | "That board would go through the picnic."
  wins_alone      | "That board would win alone, and this mountain takes more than one."
}

spec fn is_legal(mountain: Mountain, plank: Board) -> Bool {
  mountain.obstacle_to(plank) is none
    and if mountain.needs_several_boards { fall.trace(mountain, [plank]).ending != :caught }
}

pub fn Attempt.new(take mountain: Mountain) -> Attempt { Attempt { mountain } }

pub fn Attempt.add(edit self, plank: Board) {
  claim succeeds == (old @boards.size < @mountain.max_boards and is_legal(@mountain, plank))
  claim @boards == if succeeds { old @boards + [plank] } else { old @boards }
  claim @keeps_all_but_boards(old self)

  if @boards.size >= @mountain.max_boards { fail Refusal.out_of_boards }
  check_place(@mountain, plank)
  @boards.push(plank)
}

// Boards are numbered from 1.
pub fn Attempt.move(edit self, number: Int, plank: Board) {
  claim succeeds == (1 <= number <= old @boards.size and is_legal(@mountain, plank))
  claim if succeeds {
    @boards == (old @boards)[..number - 1] + [plank] + (old @boards)[number..]
  }

  claim if fails { @boards == old @boards }
  claim @keeps_all_but_boards(old self)

  if not (1 <= number <= @boards.size) { fail Refusal.no_such_board }
  check_place(@mountain, plank)
  @boards[number - 1] = plank
}

pub fn Attempt.remove(edit self, number: Int) {
  claim succeeds == (1 <= number <= old @boards.size)
  claim if succeeds {
    @boards == (old @boards)[..number - 1] + (old @boards)[number..]
  }

  claim if fails { @boards == old @boards }
  claim @keeps_all_but_boards(old self)

  if not (1 <= number <= @boards.size) { fail Refusal.no_such_board }
  _ = @boards.remove(number - 1)
}

pub fn Attempt.clear(edit self) {
  claim @boards.is_empty() and @keeps_all_but_boards(old self)

  @boards.clear()
}

spec fn Attempt.keeps_all_but_boards(self, earlier: Attempt) -> Bool {
  @mountain == earlier.mountain
    and @last_fall == earlier.last_fall
    and @fewest_bruises == earlier.fewest_bruises
}

pub fn Attempt.drop_orange(edit self) -> Fall {
  // A drop traces the boards that are set now, and leaves them where they are.
  claim result == fall.trace(@mountain, @boards) and @last_fall == result
  claim @mountain == old @mountain and @boards == old @boards

  // Only a win counts toward the best drop, and a worse win doesn't replace it.
  claim @fewest_bruises
    == if result.ending != :caught {
      old @fewest_bruises
    } else if old @fewest_bruises is some(best) and best < result.bruises {
      some(best)
    } else {
      some(result.bruises)
    }

  traced = fall.trace(@mountain, @boards)
  if traced.ending == :caught {
    @fewest_bruises = min(@fewest_bruises else traced.bruises, traced.bruises)
  }

  @last_fall = traced
  traced
}

fn check_place(mountain: Mountain, plank: Board) {
  match mountain.obstacle_to(plank) {
    some(:underground) => fail Refusal.underground
    some(:picnic) => fail Refusal.on_the_picnic
    none => {}
  }

  // The other boards make no difference, since they could be removed, or be out of the way.
  if mountain.needs_several_boards and fall.trace(mountain, [plank]).ending == :caught {
    fail Refusal.wins_alone
  }
}
