// A shared win has to replay to the last digit in later versions, so these tests pin whole falls.
// If one fails, mend the code and not the hash.
import codec
import sha256
import ./board { Board }
import ./fall
import ./mountain { Mountain }
import ./puzzles { handmade, puzzles }
import ./report
import ./wild { wild_puzzles }

// The report of a fall, and its ticks.
fn transcript(land: Mountain, boards: [Board]) -> Text {
  traced = fall.trace(land, boards)
  (report.story(land, boards, traced) + report.ticks(traced)).join("\n")
}

test "every mountain gives the falls that it always has, with no boards and with the hinted ones" {
  var falls = ""
  for puzzle in puzzles {
    falls.add(transcript(puzzle.mountain, []))
    falls.add(transcript(puzzle.mountain, puzzle.solution))
  }

  expect codec.hex(sha256.sha256(falls))
    == "2f12207d4ee2c7f8df78e6f51997ac42d553a3dc02edad5f72b5c227c1edc1fd"
}

test "boards at multiples of 15 degrees give the falls that they always have" {
  var falls = ""
  for puzzle in handmade + [wild_puzzles[74], wild_puzzles[136], wild_puzzles[233]] {
    land = puzzle.mountain

    // Each of the hinted boards in turn is tilted every way.
    for i, hinted in puzzle.solution {
      for notch in -5..=6 {
        var boards = copy puzzle.solution
        boards[i] = Board(hinted.column, hinted.row, 15 * notch)
        if land.obstacle_to(boards[i]) is none { falls.add(transcript(land, boards)) }
      }
    }
  }

  expect codec.hex(sha256.sha256(falls))
    == "400a9ca744532c5aeee85373168097f91a0dc2ab0467cd4c489efef3534808ca"
}
