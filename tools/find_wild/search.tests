import /src/puzzles { handmade }
import /src/samples { hillside }

test "a mountain that's won with no boards is turned down" {
  var rng = random.new(1)
  expect solve(edit rng, hillside()) is none
}

test "a mountain that one board wins is only kept if it allows just one" {
  var rng = random.new(1)
  long_wood = handmade[2].mountain
  expect solve(edit rng, Mountain { ..long_wood, max_boards: 2 }) is none

  solution = solve(edit rng, Mountain { ..long_wood, max_boards: 1 }) else panic("one board wins")
  traced = fall.trace(long_wood, solution)
  expect (solution.size, traced.ending, traced.bruises) == (1, :caught, 0)
}
