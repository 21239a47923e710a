// Checks that every single board gives the fall that it always has, on all 306 mountains. If this
// fails, mend the code and not the checksum. It takes about ten minutes of processor time:
//   stet build slow/single_falls.stet && tmp/single_falls
import parallel
import /src/fall { Fall }
import /src/mountain { Mountain }
import /src/puzzles { puzzles }
import /src/sweep { every_board }

const pinned = 1_672_395_683_387_407_069

fn folded(checksum: Int, numbers: [Int]) -> Int {
  var result = checksum
  for number in numbers { result = (result *% 6_364_136_223_846_793_005) +% number }
  result
}

// Covers all that the picture, the report and ticks are made from.
fn checksum_of(traced: Fall) -> Int {
  var checksum = Int(traced.ending)
  for at in traced.snapshots + traced.hits.map(hit => hit.before) {
    (position, velocity) = (at.position, at.velocity)
    checksum = folded(checksum, [position.x, position.y, velocity.x, velocity.y, Int(at.condition)])
  }

  for hit in traced.hits {
    column: Int = if hit.wall.surface is :board(plank) { plank.column } else { -1 }
    checksum = folded(checksum, [hit.speed, column])
  }

  folded(checksum, traced.wedges.map(stop => stop.speed) + [traced.bruises])
}

fn checksum_of_every_board(land: Mountain) -> Int {
  var checksum = 0
  for plank in every_board() {
    if land.obstacle_to(plank) is not none { continue }
    checksum = folded(checksum, [checksum_of(fall.trace(land, [plank]))])
  }

  checksum
}

fn main() -> u8 {
  checksum = folded(0, parallel.map(puzzles, puzzle => checksum_of_every_board(puzzle.mountain)))
  if checksum != pinned {
    Console.print("Some single board gives another fall. The checksum is now {checksum}.")
    return 1
  }

  Console.print("Every single board gives the fall that it always has.")
  0
}
