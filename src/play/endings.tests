// Drops that only just reach the child, or only just fail to.
import ./player { dropped, perfect }

test "the child catches an orange that flies in and out of reach within one tick" {
  drop = dropped("mountain 2", ["31 13 15"])
  expect drop.summary()
    == "Bruises: 0. Condition: warm. Landing place: column 49, row 2, in the desert."
  expect drop.answer.has(perfect)
  expect drop.last_tick().number == 132 and drop.last_tick().position() == (495_805, 40_240)
}

test "an orange that's caught in passing doesn't go on to hit the ground" {
  drop = dropped("mountain 2", ["30 13 -75"])
  expect drop.summary()
    == "Bruises: 1. Condition: warm. Landing place: column 49, row 2, in the desert."
  expect drop.is_win() and not drop.mentions("11.70 s")
  expect drop.last_tick().number == 231
}

test "an orange that stops 7 cm short of the reach loses" {
  drop = dropped("mountain 2", ["37 11 60"])
  expect drop.answer.last_items(2) == [
    "Bruises: 3. Condition: warm. Landing place: column 45, row 1, in the desert.",
    "The orange has stopped. The child is still waiting.",
  ]
}

test "an orange that's still creeping toward the child after two minutes is lost" {
  drop = dropped("wild 265", ["5 18 -10", "49 3 30"])
  expect drop.answer.has("The orange is still going after two minutes, and the child goes home.")
  expect drop.last_tick().number == 2400 and drop.last_tick().position() == (621_042, 23_617)
}
