import /src/looks { expect_to_look_like_a_mountain, zone_order }

test "every sketch looks like a mountain, of the kind that was asked for" (seed: Int, foot: Foot) {
  zones: List<Zone> = [:snow, :desert, :forest, :desert]
  var rng = random.new(seed)
  land = sketch(edit rng, foot, zones, 2)
  expect_to_look_like_a_mountain(land)
  expect zone_order(land) == zones
  expect (land.child_column < 55) == (foot == :valley)
}
