// Single falls that are so rare that generated layouts seldom meet them.
import ./believable { expect_believable, gap_at }
import ./board { Board }
import ./fall
import ./geometry { Vector }
import ./puzzles { handmade }
import ./wild { wild_puzzles }

test "an orange that's wedged between a board and a cliff shows no speed" {
  boards = [Board(40, 11, 75), Board(15, 16, -45)]
  expect_believable(handmade[1].mountain, boards)
  expect fall.trace(handmade[1].mountain, boards).last.velocity == Vector { x: 0, y: 0 }
}

test "an orange in a narrow crack doesn't gather speed while it lies there" {
  expect_believable(handmade[3].mountain, [Board(40, 3, -45), Board(46, 4, 90)])
}

test "an orange that lands on an open slope as a tick ends rolls on" {
  boards = [Board(24, 15, -30), Board(45, 4, 15)]
  expect fall.trace(handmade[5].mountain, boards).ending == :caught
  expect_believable(handmade[5].mountain, boards)
}

test "an orange that grazes a cliff at 20 m/s isn't wedged on its face" {
  boards = [Board(44, 10, 75), Board(44, 10, -75)]
  expect fall.trace(handmade[1].mountain, boards).snapshots[121].velocity.y < -9000
  expect_believable(handmade[1].mountain, boards)
}

test "an orange that lies on the border of two zones, turning wet and warm by turns, stops" {
  boards = [Board(30, 11, -45), Board(18, 14, -60), Board(21, 14, 60)]
  expect_believable(handmade[4].mountain, boards)

  traced = fall.trace(handmade[4].mountain, boards)
  expect traced.ending == :stopped and traced.last.tick < 20 * 20
  expect traced.snapshots.last_items(61).any(at => at.condition != traced.last.condition)
}

test "a short, slow move after a hit is rounded away from the wall, and not to the nearest" {
  land = wild_puzzles[4].mountain
  boards = [Board(4, 20, 0), Board(4, 20, 0), Board(28, 14, 15)]
  expect_believable(land, boards)

  // It's about 7.9 across and 2.3 up, and 8 and 2 would go into a board that rises at 15 degrees.
  traced = fall.trace(land, boards)
  end = traced.snapshots[75]
  expect end.position.minus(traced.path[end.path_index - 1]) == Vector { x: 7, y: 3 }
}

// A long random search found these, at corners other than the ones in game.tests.
test "an orange that meets the very top of a corner has a believable fall" {
  (number, boards) = each(
    (219, [Board(32, 8, 60), Board(19, 11, -50), Board(17, 9, 45)]),
    (227, [Board(10, 13, -75), Board(8, 17, -15), Board(17, 12, 35)]),
    (243, [Board(6, 19, -35), Board(17, 13, 50), Board(18, 14, 80)]),
    (244, [Board(39, 6, -60), Board(8, 15, 50), Board(28, 11, 80)]),
    (249, [Board(25, 13, 30), Board(8, 17, 0), Board(7, 19, 20)]),
    (275, [Board(7, 16, -50), Board(27, 11, -50), Board(18, 16, 40)]),
    (296, [Board(5, 17, -25), Board(33, 13, -60), Board(21, 14, 80)]),
  )

  expect_believable(wild_puzzles[number - 1].mountain, boards)
}

test "an orange that skims the ground into a board turns back a few centimeters short of it" {
  boards = [Board(31, 11, -30), Board(29, 10, 15), Board(13, 16, 60)]
  expect_believable(handmade[4].mountain, boards)

  hits = fall.trace(handmade[4].mountain, boards).hits
  expect hits.all(touch => gap_at(touch) < 300.0)
}

// These falls turn back farther from the ground than expect_believable allows.
test "an orange that skims a corner of the ground turns back a few millimeters short of it" {
  (number, boards) = each(
    (251, [Board(11, 12, 0), Board(8, 11, -15), Board(8, 17, -75)]),
    (146, [Board(42, 8, -25), Board(38, 10, -40), Board(15, 13, -70)]),
  )

  hits = fall.trace(wild_puzzles[number - 1].mountain, boards).hits
  expect hits.any(touch => gap_at(touch) > 26.0)
  expect hits.all(touch => gap_at(touch) < 27.0)
}

// These falls run out of time, which expect_believable doesn't allow.
test "a frozen orange that creeps down a gentle slope is lost after two minutes" {
  boards = each(
    [Board(2, 18, -45), Board(3, 20, -15), Board(49, 3, 30)],
    [Board(2, 16, 45), Board(6, 19, -25), Board(49, 3, -35)],
  )

  traced = fall.trace(wild_puzzles[264].mountain, boards)
  expect (traced.ending, traced.last.tick, traced.last.condition) == (:out_of_time, 2400, :frozen)
}
