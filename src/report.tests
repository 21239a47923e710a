import ./samples { cliff, hillside }

fn told(mountain: Mountain, boards: [Board]) -> List<Text> {
  story(mountain, boards, fall.trace(mountain, boards))
}

test "a story has the boards by the player's numbers, the bruises and the conditions, in order" {
  boards = [Board { column: 50, row: 2, angle: 30 }, Board { column: 7, row: 10, angle: -15 }]
  expect told(hillside(), boards) == [
    "  0.00 s  column 4, row 12   slips from the picnic, frozen",
    "  0.80 s  column 6, row 10   hits board 2 at 7 m/s",
    "  5.25 s  column 37, row 4   is now warm",
    "  6.20 s  column 49, row 2   hits board 1 at 11 m/s: 1 bruise",
    "  8.00 s  column 61, row 1   hits the ground at 9 m/s: 1 bruise",
    "Bruises: 2. Condition: warm. Landing place: column 64, row 1, in the desert.",
    "The child catches the orange. You win! Can you do it without a bruise?",
  ]
}

test "a squashed orange" {
  expect told(cliff(:desert, 19), [Board { column: 6, row: 16, angle: -15 }])[2..] == [
    "  4.00 s  column 22, row 1   hits the ground at 24 m/s: 3 bruises",
    "Bruises: 4. Condition: warm. Landing place: column 22, row 1, in the desert.",
    "The orange is squashed. The child is still waiting.",
  ]
}

test "a stuck orange" {
  expect told(cliff(:forest, 2), []) == [
    "  0.00 s  column 4, row 3    slips from the picnic, wet",
    "Bruises: 0. Condition: wet. Landing place: column 6, row 1, in the forest.",
    "The orange is stuck. The child is still waiting.",
  ]
}

test "a lost orange" {
  expect told(Mountain { ..hillside(), child_column: 0 }, [])[2..] == [
    "Bruises: 0. Condition: warm. Landing place: beyond the right edge.",
    "The orange is lost. The child is still waiting.",
  ]
}

test "the ticks show position and speed as whole numbers" {
  expect ticks(fall.trace(hillside(), []))[1..4] == [
    "     tick        x        y  x speed  y speed  condition",
    "        0    45000   245000     1000        0  frozen",
    "        1    46000   244750     1000     -250  frozen",
  ]
}
