// At a corner of the ground, the orange only bounces as one of the two slopes would.
import ./player { Tick, dropped }

fn expect_exactly(tick: Tick, position: (Int, Int), speed: (Int, Int)) {
  expect tick.position() == position and (tick.x_speed, tick.y_speed) == speed
}

fn expect_roughly(tick: Tick, speed: (Int, Int)) {
  (across, up) = speed
  expect (tick.x_speed - across).abs() <= 50 and (tick.y_speed - up).abs() <= 50
}

test "an orange slides on where the ground gets a little steeper" {
  drop = dropped("mountain 4", ["7 15 45", "15 12 75"])
  expect_exactly(drop.ticks[137], position: (139_968, 240_019), speed: (1304, -516))
  after = drop.ticks[138]
  expect after.x > 140_000 and after.x_speed >= 1300 and after.y_speed < 0
}

test "a warm orange keeps its roll where the ground falls away" {
  drop = dropped("wild 207", ["7 17 -20", "4 20 -50", "25 12 85"])
  expect_exactly(drop.ticks[129], position: (210_065, 240_032), speed: (-2644, -1052))
  expect_roughly(drop.ticks[130], speed: (-2720, -1080))
}

test "an orange goes on downhill to the left, over a corner" {
  (number, places, tick, position, speed, next_speed) = each(
    (108, ["5 19 -15", "33 7 -75"], 208, (230_024, 160_018), (-977, -483), (-1040, -515)),
    (207, ["19 14 30", "17 12 -15"], 245, (210_009, 240_011), (-298, -113), (-375, -145)),
    (282, ["13 14 75", "11 12 -60"], 178, (310_075, 180_085), (-1814, -1806), (-1935, -1925)),
  )

  drop = dropped("wild {number}", places)
  expect_exactly(drop.ticks[tick], position, speed)
  expect_roughly(drop.ticks[tick + 1], next_speed)
}

test "an orange flies on over an open crest" {
  drop = dropped("wild 195", ["6 16 -35", "13 12 45"])
  expect_exactly(drop.ticks[56], position: (110_040, 299_960), speed: (-1210, 1460))
  after = drop.ticks[57]
  expect after.x < 110_000 and after.x_speed <= -1000 and after.y_speed >= 1150
  expect drop.last_tick().x < 110_000
}

test "an orange that clears a crest by a hair lands on the level ground beyond" {
  drop = dropped("wild 244", ["39 6 -60", "8 15 50", "28 11 80"])
  expect_roughly(drop.ticks[92], speed: (-2850, 0))
}

test "an orange that grazes the top of a slope goes on to the level ground beyond" {
  drop = dropped("wild 286", ["7 18 75", "9 13 25"])
  expect_exactly(drop.ticks[76], position: (100_587, 319_120), speed: (-1160, 1989))
  expect_roughly(drop.ticks[77], speed: (-900, 1810))
  end = drop.last_tick()
  expect end.x < 100_000 and (end.y - 320_000).abs() <= 10
}

test "a slow orange rolls on over a corner to the level ground beyond" {
  drop = dropped("wild 198", ["5 19 -30", "27 15 45"])
  expect_exactly(drop.ticks[112], position: (260_671, 300_074), speed: (-753, 167))
  after = drop.ticks[113]
  expect after.x < 260_000 and after.x_speed <= -500
  end = drop.last_tick()
  expect end.x < 260_000 and (end.y - 300_000).abs() <= 10
}

test "a frozen orange bounces up off the face of a peak" {
  drop = dropped("wild 113", ["8 15 65", "13 12 65"])
  expect_exactly(drop.ticks[57], position: (112_546, 280_316), speed: (-3810, -223))
  expect_roughly(drop.ticks[58], speed: (2280, 1760))
}
