import ./puzzles { handmade }
import ./samples { hillside }

test "boards can be added up to the limit, moved and removed" {
  var attempt = Attempt.new(hillside())
  attempt.add(Board(10, 15, 0))
  attempt.add(Board(20, 15, 0))
  expect attempt.add(Board(30, 15, 0)) fails :out_of_boards

  attempt.move(2, Board(25, 15, 45))
  attempt.remove(1)
  expect attempt.boards == [Board(25, 15, 45)]
}

test "a board can't be added or moved to a bad place, or changed if it isn't there" {
  var attempt = Attempt.new(hillside())
  attempt.add(Board(10, 15, 0))
  expect attempt.add(Board(10, 2, 0)) fails :underground
  expect attempt.move(1, Board(4, 12, 90)) fails :on_the_picnic
  expect attempt.move(each(0, 2), Board(20, 15, 0)) fails :no_such_board
  expect attempt.remove(each(Int.min_value(), 0, 2)) fails :no_such_board
  expect attempt.boards == [Board(10, 15, 0)]
}

test "a board that wins alone is refused if the mountain needs several, whatever else is set" {
  ravine = handmade[3].mountain
  winner = Board(40, 8, 0)
  var usual = Attempt.new(ravine)
  usual.add(winner)
  expect usual.drop_orange().ending == :caught

  var strict = Attempt.new(Mountain { ..ravine, needs_several_boards: true })
  expect strict.add(winner) fails :wins_alone
  strict.add(Board(70, 21, 0))
  expect strict.add(winner) fails :wins_alone
  expect strict.move(1, winner) fails :wins_alone
  expect strict.boards == [Board(70, 21, 0)]
}

test "only a win counts as the best drop, and a worse win doesn't replace it" {
  var attempt = Attempt.new(hillside())
  attempt.add(Board(8, 10, 90))
  expect attempt.drop_orange().ending == :stopped and attempt.fewest_bruises is none

  bruising = [Board(50, 2, 30), Board(7, 10, -15)]
  for (boards, best) in [(bruising[..], 2), (bruising[..0], 0), (bruising[..], 0)] {
    attempt.clear()
    for piece in boards { attempt.add(piece) }
    expect attempt.drop_orange().ending == :caught and attempt.fewest_bruises == best
  }
}
