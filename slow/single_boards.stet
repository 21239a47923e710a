// Drops the orange with every single board that can be set, on every wild mountain. The tests only
// try the boards that are in its way. This takes over ten minutes of processor time:
//   stet build slow/single_boards.stet && tmp/single_boards
import parallel
import /src/attempt { Attempt }
import /src/board { Board }
import /src/mountain { Mountain }
import /src/sweep { every_board }
import /src/wild { wild_puzzles }

// `refused` are the boards that can't be set because they would win alone.
data Tally { wins: Int = 0, refused: List<Board> = [] }

fn try_every_board(land: Mountain) -> Tally {
  var tally = Tally {}, attempt = Attempt.new(land)
  for plank in every_board() {
    attempt.clear()
    attempt.add(plank) catch refusal {
      if refusal is :wins_alone { tally.refused.push(plank) }
      continue
    }

    if attempt.drop_orange().ending == :caught { tally.wins += 1 }
  }

  tally
}

fn main() -> u8 {
  var faults = 0
  tallies = parallel.map(wild_puzzles, puzzle => try_every_board(puzzle.mountain))
  for index, tally in tallies {
    if (tally.wins > 0) != (index < 100) {
      Console.print("Wild {index + 1} is won by {tally.wins} single boards.")
      faults += 1
    }

    if tally.refused.any(plank => plank.angle % 15 == 0) {
      Console.print("Wild {index + 1} refuses a board at a multiple of 15 degrees.")
      faults += 1
    }
  }

  if faults > 0 { return 1 }
  Console.print("A single board wins each of wild 1 to 100, and none of the others.")
  Console.print(
    "{tallies.sum(tally => tally.refused.size)} are refused, since they would win alone."
  )
  0
}
