import ./geometry { meter }
import ./layouts { Recipe }
import ./puzzles { handmade }
import ./samples { cliff, hillside }
import ./snapshot { Snapshot }

test "a fall is drawn with its conditions, its bruises and the boards" {
  boards = [Board(7, 10, -15), Board(50, 2, 30)]
  expect draw(hillside(), boards, fall.trace(hillside(), boards))[8..].join("\n") == `
    13 |
    12 |\_/ **
    11 |#### *****
    10 |####"""1___
     9 |#######   ********
     8 |#############    ***
     7 |################### ******
     6 |######################^^^ *****
     5 |######################^^^^^^^^^******
     4 |######################^^^^^^^^^^^^:::oooooo
     3 |######################^^^^^^^^^^^^:::::::::oooooo   /oooooo
     2 |######################^^^^^^^^^^^^:::::::::::::::X2/      oo     \O/
     1 |######################^^^^^^^^^^^^::::::::::::::/::::::     oXoo@/ \
     0 |######################^^^^^^^^^^^^::::::::::::::::::::::::::::::::::::::
        +----+----+----+----+----+----+----+----+----+----+----+----+----+----+-
        0    5    10   15   20   25   30   35   40   45   50   55   60   65   70
        [snow                 [forest     [desert
    `
}

test "an orange at the foot of a steep cliff is drawn there, and not halfway up" {
  canyon = handmade[1].mountain
  boards = [Board(50, 10, 45), Board(42, 1, 15)]
  traced = fall.trace(canyon, boards)
  expect (column_of(traced.last.position), row_of(traced.last.position)) == (40, 1)

  line = draw(canyon, boards, traced).first_where(line => line.has('@')) else never
  expect line.starts_with(" 1 |") and line.find('@') == 4 + 40
}

test "a wedge's bruise shows where it happened, once the orange has rolled away" {
  oasis = handmade[4].mountain
  boards = [Board(26, 11, -75), Board(27, 12, 60), Board(21, 12, -15)]

  // It's wedged at column 22, row 12.
  expect draw(oasis, boards, fall.trace(oasis, boards)).has(`12 |############^^^^^^"""3X__*\2`)
}

test "each multiple of 15 degrees looks different" {
  boards = List.filled_by(9, i => Board { column: 3 + 8 * i, row: 20, angle: 15 * (i - 2) })
  expect draw(cliff(:snow, 2), boards, none)[..3].join("\n") == `
    21 | \                                   /      //      /      /       |
    20 |  \1\   """2___ ===3=== ___4"""   /5/      6       7       8       9
    19 |     \                           /       //       /        /       |
    `
}

fn drawn_at(angle: Int) -> List<Text> {
  draw(handmade[0].mountain, [Board { column: 40, row: 15, angle }], none)
}

test "a board is drawn as it would be at the nearest multiple of 15 degrees" {
  nearest = 15 * each(-5..=5)
  expect drawn_at(nearest + each(-5, 5)) == drawn_at(nearest)
}

test "85 and -85 both look upright" { expect drawn_at(each(85, -85)) == drawn_at(90) }

test "a board anywhere leaves the picture its size" (plank: Board) {
  lines = draw(hillside(), [plank], fall.trace(hillside(), [plank]))
  expect lines.size == rows + 3 and lines.all(line => line.size <= 76)
}

test "the picture marks the snapshots' cells, and no others" (recipe: Recipe) {
  (land, boards) = recipe.each_layout()
  traced = fall.trace(land, boards)
  bare = draw(land, boards, none)
  drawn = draw(land, boards, traced)

  // The latest snapshot in a cell is the one that shows. One in the top cell of ground shows above
  // it.
  var marks = Map<(Int, Int), u8>()
  for at in traced.snapshots.filter(at => 0 <= at.position.x < 72 * meter) {
    column = at.position.x / meter
    surface = (land.height_at(column * meter + meter / 2) - meter).ceil_div(2 * meter)
    row = at.position.y / (2 * meter)
    marks[(column, if row == surface - 1 { surface } else { row })] = "*~o"[Int(at.condition)]
  }

  for row in 0..22 {
    for column in 0..72 {
      before = bare[21 - row].get(4 + column) else ' '
      after = drawn[21 - row].get(4 + column) else ' '
      if before is ' ' | '#' | '^' | ':' and after is not 'X' | '@' {
        expect after == (marks.get((column, row)) else before)
      }
    }
  }
}

test "whatever is drawn of a fall is within a row of where it was" (recipe: Recipe) {
  (land, boards) = recipe.each_layout()
  expect_drawn_in_place(land, boards)
}

// Few generated layouts end at a cliff, so this tries boards all over the part where they stand.
test "a fall beside a steep cliff is drawn within a row of where it was" {
  land = each(handmade).mountain
  for column in 32..56 {
    for row in 1..12 {
      for angle in [-45, 0, 45, 90] {
        piece = Board(column, row, angle)
        if land.obstacle_to(piece) is none { expect_drawn_in_place(land, [piece]) }
      }
    }
  }
}

fn expect_drawn_in_place(land: Mountain, boards: [Board]) {
  traced = fall.trace(land, boards)
  bruising = traced.hits.filter(touch => touch.bruises > 0).map(touch => touch.before)
    + traced.wedges.filter(wedge => wedge.bruises > 0).map(wedge => wedge.before)
  for i, line in draw(land, boards, traced)[..22] {
    for offset, symbol in line.bytes {
      moments: List<Snapshot> = match symbol {
        '*' | '~' | 'o' => traced.snapshots
        'X' => bruising
        '@' => [traced.last]
        else => continue
      }

      expect moments.any(at => {
        at.position.x / meter == offset - 4 and (at.position.y / (2 * meter) - (21 - i)).abs() <= 1
      })
    }
  }
}
