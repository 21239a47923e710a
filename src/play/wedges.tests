// How a wedge bruises the orange, and how the report tells of it.
import ./player { dropped }

test "an orange that's wedged at 16 m/s gets two bruises" {
  drop = dropped("mountain 2", ["67 5 -15"])
  expect drop.answer.count(line => line.contains("wedged")) == 1
  expect drop.answer.last_items(4) == [
    "  6.30 s  column 67, row 5   hits board 1 at 0 m/s",
    "  6.30 s  column 67, row 5   is wedged at 16 m/s: 2 bruises",
    "Bruises: 3. Condition: warm. Landing place: column 67, row 5, in the desert.",
    "The orange has stopped. The child is still waiting.",
  ]
}

test "a wedge that leaves the fourth bruise squashes the orange there and then" {
  drop = dropped("mountain 2", ["57 7 -45", "67 5 -15"])
  expect drop.answer.last_items(3) == [
    "  6.60 s  column 67, row 5   is wedged at 10 m/s: 1 bruise",
    "Bruises: 4. Condition: warm. Landing place: column 67, row 5, in the desert.",
    "The orange is squashed. The child is still waiting.",
  ]

  expect drop.last_tick().number == 132
}

test "a wedge's bruise is added to a hit's" {
  drop = dropped("mountain 5", ["31 9 -45"])
  expect drop.answer.last_items(3) == [
    "  3.75 s  column 29, row 10  is wedged at 10 m/s: 1 bruise",
    "Bruises: 2. Condition: warm. Landing place: column 29, row 10, in the desert.",
    "The orange has stopped. The child is still waiting.",
  ]
}

test "a wedge from 1 m/s is told, though it leaves no bruise" {
  drop = dropped("mountain 4", ["32 9 -45"])
  expect drop.answer.last_items(3) == [
    "  4.15 s  column 33, row 9   is wedged at 1 m/s",
    "Bruises: 0. Condition: warm. Landing place: column 33, row 9, in the desert.",
    "The orange has stopped. The child is still waiting.",
  ]
}

test "a wedged orange may stay in a crack that opens downhill" {
  drop = dropped("mountain 4", ["42 8 -5", "38 8 5"])
  expect drop.answer.has("The orange has stopped. The child is still waiting.")
  expect drop.last_tick().number == 154 and drop.last_tick().position() == (404_999, 171_750)
}
