// What a wild mountain has to look like, for the tests of those in the game and of their sketches.
import ./condition { Zone }
import ./geometry { meter }
import ./mountain { Mountain }
import ./picture

fn zone_of_each_column(land: Mountain) -> List<Zone> {
  List.filled_by(72, column => land.zone_at(column * meter))
}

pub fn zone_order(land: Mountain) -> List<Zone> {
  var zones = zone_of_each_column(land)
  zones.dedup()
  zones
}

pub fn expect_to_look_like_a_mountain(land: Mountain) {
  ground = land.ground
  expect ground[..3].map(at => (at.column, at.zone)) == [(0, :snow), (4, :snow), (4, :snow)]
  expect ground[0].row == ground[1].row and ground[2..].all(at => at.row < ground[0].row)

  expect Zone.all.all(zone => zone_order(land).has(zone))
  for run in zone_of_each_column(land).chunks_by(zone => zone) { expect run.size >= 7 }
  expect ground[ground.size - 1].zone == ground[ground.size - 2].zone

  feet = land.child_feet()
  for halves in -4..=4 { expect land.height_at(feet.x + halves * meter / 2) == feet.y }
  expect ground.all(at => at.row * 2 * meter >= feet.y)
  expect_a_whole_child(land, picture.draw(land, [], none))

  // A hit on a shorter stretch would panic.
  expect land.slopes().all(slope => slope.to.minus(slope.from).length() >= meter)
}

pub fn expect_a_whole_child(land: Mountain, lines: [Text]) {
  legs = 21 - land.child_feet().y / (2 * meter)
  left = 4 + land.child_column - 1
  expect lines[legs - 1][left..left + 3] == `\O/` and lines[legs][left..left + 3] == `/ \`
}
