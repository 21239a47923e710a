// The mountains that the player can choose, in the order that they're meant to be played.
import ./board { Board }
import ./condition { Zone }
import ./fall
import ./mountain { Corner, Mountain }
import ./wild { wild_puzzles }

// `solution` is one winning layout, which is where hints come from.
pub data Puzzle { mountain: Mountain, story: Text? = none, solution: List<Board> }

pub const handmade: List<Puzzle> = [snowdrift, canyon, long_wood, ravine, oasis, giants_stair]
pub const puzzles: List<Puzzle> = handmade + wild_puzzles

// The compiler traces these falls, so a change that spoils a mountain fails the proof.
const all_can_be_won = puzzles.all(puzzle => puzzle.is_solved())
const no_hint_is_refused = puzzles.all(puzzle => not puzzle.hints_a_lone_winner())
const all_need_boards = puzzles.all(puzzle => fall.trace(puzzle.mountain, []).ending != :caught)

pub proof fn every_mountain_is_a_puzzle() {
  claim puzzles.size == 306
  claim all_can_be_won and no_hint_is_refused
  claim all_need_boards
}

pub proof fn needs_several_from_wild_101(index: Int) {
  require 0 <= index < puzzles.size
  claim puzzles[index].mountain.needs_several_boards == (index >= 6 + 100)
}

fn Puzzle.is_solved(self) -> Bool {
  @solution.size <= @mountain.max_boards
    and @solution.all(piece => @mountain.obstacle_to(piece) is none)
    and fall.trace(@mountain, @solution).ending == :caught
}

// Such a board couldn't be set.
fn Puzzle.hints_a_lone_winner(self) -> Bool {
  @mountain.needs_several_boards
    and @solution.any(piece => fall.trace(@mountain, [piece]).ending == :caught)
}

fn corner(column: Int, row: Int, zone: Zone) -> Corner { Corner { column, row, zone } }

const snowdrift = Puzzle {
  mountain: Mountain {
    name: "Snowdrift",
    ground: [
      corner(0, 18, :snow),
      corner(4, 18, :snow),
      corner(4, 14, :snow),
      corner(12, 11, :snow),
      corner(16, 11, :snow),
      corner(18, 12, :snow),
      corner(20, 11, :snow),
      corner(26, 8, :forest),
      corner(33, 5, :desert),
      corner(46, 2, :desert),
      corner(58, 1, :desert),
      corner(72, 1, :desert),
    ],
    child_column: 66,
    max_boards: 1,
  },
  story: "A hollow lies below the picnic. A frozen orange could bounce right over it.",
  solution: [Board(8, 13, -30)],
}

const canyon = Puzzle {
  mountain: Mountain {
    name: "The Canyon",
    ground: [
      corner(0, 20, :snow),
      corner(4, 20, :snow),
      corner(4, 18, :snow),
      corner(18, 14, :forest),
      corner(28, 12, :desert),
      corner(40, 11, :desert),
      corner(41, 1, :desert),
      corner(53, 1, :desert),
      corner(54, 7, :desert),
      corner(72, 5, :desert),
    ],
    child_column: 47,
    max_boards: 2,
  },
  story: "The child is on the canyon floor, and the orange is in far too much of a hurry.",
  solution: [Board(26, 13, 15), Board(37, 14, 15)],
}

const long_wood = Puzzle {
  mountain: Mountain {
    name: "The Long Wood",
    ground: [
      corner(0, 20, :snow),
      corner(4, 20, :snow),
      corner(4, 17, :snow),
      corner(14, 14, :forest),
      corner(28, 11, :forest),
      corner(40, 11, :forest),
      corner(46, 6, :desert),
      corner(56, 2, :desert),
      corner(63, 1, :desert),
      corner(72, 1, :desert),
    ],
    child_column: 67,
    max_boards: 2,
  },
  story: "The frost wears off among these trees, and a wet orange sticks where it lands.",
  solution: [Board(5, 18, -45), Board(42, 12, -75)],
}

const ravine = Puzzle {
  mountain: Mountain {
    name: "Dry Ravine",
    ground: [
      corner(0, 17, :snow),
      corner(4, 17, :snow),
      corner(4, 14, :snow),
      corner(14, 12, :forest),
      corner(22, 10, :desert),
      corner(35, 9, :desert),
      corner(36, 2, :desert),
      corner(46, 2, :desert),
      corner(47, 8, :desert),
      corner(52, 6, :desert),
      corner(60, 2, :desert),
      corner(64, 1, :desert),
      corner(72, 1, :desert),
    ],
    child_column: 67,
    max_boards: 2,
  },
  story: "A warm orange will roll a long way, but it won't roll on thin air.",
  solution: [Board(37, 8, 0), Board(43, 8, 0)],
}

const oasis = Puzzle {
  mountain: Mountain {
    name: "The Oasis",
    ground: [
      corner(0, 21, :snow),
      corner(4, 21, :snow),
      corner(4, 17, :snow),
      corner(12, 15, :forest),
      corner(20, 13, :desert),
      corner(31, 10, :desert),
      corner(35, 12, :desert),
      corner(36, 10, :forest),
      corner(50, 8, :forest),
      corner(55, 5, :desert),
      corner(60, 2, :desert),
      corner(65, 1, :desert),
      corner(72, 1, :desert),
    ],
    child_column: 68,
    max_boards: 3,
  },
  story: "A dune, and then a second forest. Both are good places to lose an orange.",
  solution: [Board(8, 15, -60), Board(24, 11, 15), Board(41, 11, -30)],
}

const giants_stair = Puzzle {
  mountain: Mountain {
    name: "Giant's Stair",
    ground: [
      corner(0, 21, :snow),
      corner(4, 21, :snow),
      corner(4, 18, :snow),
      corner(12, 17, :snow),
      corner(14, 17, :forest),
      corner(26, 15, :desert),
      corner(34, 14, :desert),
      corner(35, 6, :desert),
      corner(46, 4, :desert),
      corner(50, 6, :desert),
      corner(51, 3, :desert),
      corner(58, 1, :desert),
      corner(72, 1, :desert),
    ],
    child_column: 68,
    max_boards: 3,
  },
  story: "First a flat forest, and then a long way down for a soft, warm orange.",
  solution: [Board(6, 19, -15), Board(11, 18, -30), Board(45, 9, -15)],
}
