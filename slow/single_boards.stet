// Drops the orange with every legal single board, on every wild mountain. The tests only try the
// boards that are in its way. This takes a few minutes of processor time:
//   stet build slow/single_boards.stet && tmp/single_boards
import parallel
import /src/board { Board }
import /src/fall
import /src/mountain { Mountain }
import /src/wild { wild_puzzles }

fn count_wins(land: Mountain) -> Int {
  var wins = 0
  for column in 0..72 {
    for row in 0..22 {
      for notch in -5..=6 {
        plank = Board { column, row, angle: 15 * notch }
        if land.obstacle_to(plank) is not none { continue }
        if fall.trace(land, [plank]).ending == :caught { wins += 1 }
      }
    }
  }

  wins
}

fn main() -> u8 {
  var faults = 0
  for index, wins in parallel.map(wild_puzzles, puzzle => count_wins(puzzle.mountain)) {
    if (wins > 0) != (index < 100) {
      Console.print("Wild {index + 1} is won by {wins} single boards.")
      faults += 1
    }
  }

  if faults > 0 { return 1 }
  Console.print("A single board wins each of wild 1 to 100, and none of the others.")
  0
}
