import ./layouts { Recipe }
import ./puzzles { handmade }
import ./samples { cliff, corner, hillside }

fn told(mountain: Mountain, boards: [Board]) -> List<Text> {
  story(mountain, boards, fall.trace(mountain, boards))
}

test "a story has the boards by the player's numbers, the bruises and the conditions, in order" {
  boards = [Board(50, 2, 30), Board(7, 10, -15)]
  expect told(hillside(), boards) == [
    "  0.00 s  column 4, row 12   slips from the picnic, frozen",
    "  0.80 s  column 6, row 10   hits board 2 at 7 m/s",
    "  5.25 s  column 37, row 4   is now warm",
    "  6.20 s  column 49, row 2   hits board 1 at 11 m/s: 1 bruise",
    "  8.00 s  column 61, row 1   hits the ground at 9 m/s: 1 bruise",
    "Bruises: 2. Condition: warm. Landing place: column 64, row 1, in the desert.",
    "The child catches the orange. You win! Can you do it without a bruise?",
  ]
}

test "a squashed orange" {
  expect told(cliff(:desert, 19), [Board(6, 16, -15)])[2..] == [
    "  4.00 s  column 22, row 1   hits the ground at 24 m/s: 3 bruises",
    "Bruises: 4. Condition: warm. Landing place: column 22, row 1, in the desert.",
    "The orange is squashed. The child is still waiting.",
  ]
}

fn wedge_line_count(mountain: Mountain, boards: [Board]) -> Int {
  told(mountain, boards).count(line => line.contains("is wedged"))
}

test "a wedge at exactly 1 m/s gets a line, and one from just under it doesn't" {
  oasis = handmade[4].mountain
  exactly = [Board(16, 17, 75), Board(20, 13, -60)]
  expect fall.trace(oasis, exactly).wedges.any(wedge => wedge.speed == 500)
  expect wedge_line_count(oasis, exactly) == 1

  just_under = [Board(29, 11, 45), Board(27, 9, 75), Board(28, 11, 90)]
  expect fall.trace(oasis, just_under).wedges.any(wedge => wedge.speed == 499)
  expect wedge_line_count(oasis, just_under) == 0
}

test "an orange that's wedged, rolls on and is wedged again gets two lines" {
  boards = [Board(28, 10, 30), Board(33, 11, 15), Board(34, 11, 0)]
  expect wedge_line_count(handmade[4].mountain, boards) == 2
}

test "a stuck orange" {
  expect told(cliff(:forest, 2), []) == [
    "  0.00 s  column 4, row 3    slips from the picnic, wet",
    "Bruises: 0. Condition: wet. Landing place: column 6, row 1, in the forest.",
    "The orange is stuck. The child is still waiting.",
  ]
}

test "a lost orange" {
  expect told(Mountain { ..hillside(), child_column: 0 }, [])[2..] == [
    "Bruises: 0. Condition: warm. Landing place: beyond the right edge.",
    "The orange is lost. The child is still waiting.",
  ]
}

test "an orange that slides back over the left edge" {
  ground = [corner(0, 7, :snow), corner(0, 8, :snow), corner(10, 11, :snow), corner(72, 1, :snow)]
  expect told(Mountain { ..hillside(), ground }, [])[1..] == [
    "Bruises: 0. Condition: frozen. Landing place: beyond the left edge.",
    "The orange is lost. The child is still waiting.",
  ]
}

// The snow falls one in five, which just makes up for a frozen orange's grip, so it creeps.
test "an orange that's still going after two minutes" {
  ground = [
    corner(0, 20, :desert),
    corner(4, 20, :desert),
    corner(16, 8, :snow),
    corner(26, 7, :desert),
    corner(38, 10, :desert),
    corner(46, 19, :desert),
    corner(72, 19, :desert),
  ]

  land = Mountain { ..hillside(), ground }
  boards = [Board(14, 15, 0)]
  expect fall.trace(land, boards).last.tick == 120 * ticks_per_second
  expect told(land, boards).last()
    == "The orange is still going after two minutes, and the child goes home."
}

test "the ticks show position and speed as whole numbers" {
  expect ticks(fall.trace(hillside(), []))[1..4] == [
    "     tick        x        y  x speed  y speed  condition",
    "        0    45000   245000     1000        0  frozen",
    "        1    46000   244750     1000     -250  frozen",
  ]
}

test "ticks lists every snapshot, in order" (recipe: Recipe) {
  (land, boards) = recipe.each_layout()
  traced = fall.trace(land, boards)
  lines = ticks(traced)[2..]
  expect lines.size == traced.snapshots.size
  for i, at in traced.snapshots {
    expect lines[i].words().list().join(" ")
      == "{i} {at.position.x} {at.position.y} {at.velocity.x} {at.velocity.y} {at.condition.name}"
  }
}
