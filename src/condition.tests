test "the same hit bounces a frozen orange, stops a wet one and lets a warm one roll on" {
  hit = Split { across: 4000, along: -3000 }
  expect Condition.frozen.rebound(hit) == Split { across: 3150, along: -2200 }
  expect Condition.wet.rebound(hit) == Split { across: 0, along: 0 }
  expect Condition.warm.rebound(hit) == Split { across: 550, along: -2840 }
}

test "a wet orange slides on after a glancing hit" {
  expect Condition.wet.rebound(Split { across: 1000, along: 3000 })
    == Split { across: 0, along: 1800 }
}

test "bruises start at 15, 12 and 8 meters a second, and each multiple adds one" {
  (condition, speed) = each((Condition.frozen, 7500), (Condition.wet, 6000), (Condition.warm, 4000))
  expect condition.bruises_from(speed - 1) == 0
  expect condition.bruises_from(speed) == 1
  expect condition.bruises_from(3 * speed) == 3
}

fn after(start: Peel, zone: Zone, ticks: Int) -> Peel {
  var peel = start
  for _ in 0..ticks { peel = peel.after_tick_in(zone) }
  peel
}

test "each condition lingers for its own time, and then the new zone takes over" {
  (condition, zone, ticks) = each(
    (Condition.frozen, Zone.forest, 30),
    (Condition.wet, Zone.desert, 40),
    (Condition.warm, Zone.snow, 20),
  )

  expect after(Peel { condition }, zone, ticks).condition == condition
  expect after(Peel { condition }, zone, ticks + 1) == Peel { condition: zone.condition }
}

test "a frozen orange that crosses the forest quickly never gets wet" {
  across = after(Peel { condition: :frozen }, :forest, 20)
  expect after(across, :desert, 10).condition == :frozen
  expect after(across, :desert, 11).condition == :warm
}

test "going back into the zone starts the wait again" {
  back = after(after(Peel { condition: :frozen }, :forest, 29), :snow, 1)
  expect after(back, :forest, 30).condition == :frozen
}
