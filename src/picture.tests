import ./puzzles { handmade }
import ./samples { cliff, hillside }

test "a fall is drawn with its conditions, its bruises and the boards" {
  boards = [Board(7, 10, -15), Board(50, 2, 30)]
  expect draw(hillside(), boards, fall.trace(hillside(), boards))[8..].join("\n") == `
    13 |
    12 |\_/ **
    11 |#### *****
    10 |####"""1___
     9 |#######   ********
     8 |#############    ***
     7 |################### ******
     6 |######################^^^ *****
     5 |######################^^^^^^^^^******
     4 |######################^^^^^^^^^^^^:::oooooo
     3 |######################^^^^^^^^^^^^:::::::::oooooo   /oooooo
     2 |######################^^^^^^^^^^^^:::::::::::::::X2/      oo     \O/
     1 |######################^^^^^^^^^^^^::::::::::::::/::::::     oXoo@/ \
     0 |######################^^^^^^^^^^^^::::::::::::::::::::::::::::::::::::::
        +----+----+----+----+----+----+----+----+----+----+----+----+----+----+-
        0    5    10   15   20   25   30   35   40   45   50   55   60   65   70
        [snow                 [forest     [desert
    `
}

test "an orange at the foot of a steep cliff is drawn there, and not halfway up" {
  canyon = handmade[1].mountain
  boards = [Board(50, 10, 45), Board(42, 1, 15)]
  traced = fall.trace(canyon, boards)
  expect (column_of(traced.last.position), row_of(traced.last.position)) == (40, 1)

  line = draw(canyon, boards, traced).first_where(line => line.has('@')) else never
  expect line.starts_with(" 1 |") and line.find('@') == 4 + 40
}

test "a wedge's bruise shows where it happened, once the orange has rolled away" {
  oasis = handmade[4].mountain
  boards = [Board(26, 11, -75), Board(27, 12, 60), Board(21, 12, -15)]

  // It's wedged at column 22, row 12.
  expect draw(oasis, boards, fall.trace(oasis, boards)).has(`12 |############^^^^^^"""3X__*\2`)
}

test "each multiple of 15 degrees looks different" {
  boards = List.filled_by(9, i => Board { column: 3 + 8 * i, row: 20, angle: 15 * (i - 2) })
  expect draw(cliff(:snow, 2), boards, none)[..3].join("\n") == `
    21 | \                                   /      //      /      /       |
    20 |  \1\   """2___ ===3=== ___4"""   /5/      6       7       8       9
    19 |     \                           /       //       /        /       |
    `
}

fn drawn_at(angle: Int) -> List<Text> {
  draw(handmade[0].mountain, [Board { column: 40, row: 15, angle }], none)
}

test "a board is drawn as it would be at the nearest multiple of 15 degrees" {
  nearest = 15 * each(-5..=5)
  expect drawn_at(nearest + each(-5, 5)) == drawn_at(nearest)
}

test "85 and -85 both look upright" { expect drawn_at(each(85, -85)) == drawn_at(90) }

test "a board anywhere leaves the picture its size" (plank: Board) {
  lines = draw(hillside(), [plank], fall.trace(hillside(), [plank]))
  expect lines.size == rows + 3 and lines.all(line => line.size <= 76)
}
