import codec
import sha256
import ./geometry { meter }
import ./looks { expect_to_look_like_a_mountain, zone_order }

test "the three hundreds allow one, two and three boards" {
  expect wild_puzzles.map(puzzle => puzzle.mountain.name)
    == List.filled_by(300, i => "wild {i + 1}")
  expect wild_puzzles.map(puzzle => Int(puzzle.mountain.max_boards))
    == List.filled(100, 1) + List.filled(100, 2) + List.filled(100, 3)
}

// If this fails, a friend can no longer replay an old win, so mend the mountains and not the hash.
test "each number is the mountain that it has always been" {
  mountains = wild_puzzles.map(puzzle => {
    land = puzzle.mountain
    corners = land.ground.map(at => "{at.column} {at.row} {at.zone.name}")
    "{corners.join(" ")} {land.child_column}"
  })

  expect codec.hex(sha256.sha256(mountains.join("\n")))
    == "b8fa1072ed76c7ae57e8b55e235e6040cda3c00c7576b275eb6c4692df340328"
}

test "each wild mountain looks like a mountain" {
  expect_to_look_like_a_mountain(each(wild_puzzles).mountain)
}

test "no two wild mountains have the same outline, even at different heights" {
  outlines = wild_puzzles.map(puzzle => {
    land = puzzle.mountain
    List.filled_by(72, column => land.height_at(0) - land.height_at(column * meter))
  })

  expect Set.of(outlines).size == 300
}

test "each hundred has at least four orders of zones" {
  for hundred in wild_puzzles.chunks(100) {
    expect Set.of(hundred.map(puzzle => zone_order(puzzle.mountain))).size >= 4
  }
}

test "the child stands left of column 55 on at least 30 wild mountains" {
  expect wild_puzzles.count(puzzle => puzzle.mountain.child_column < 55) >= 30
}

type Feature = cliff | hollow | ridge | long_slope

// Only what's between the picnic and the child counts.
fn has_feature(land: Mountain, feature: Feature) -> Bool {
  way = land.ground[2..].filter(at => at.column < land.child_column)
  for i in 1..way.size {
    (across, up) = (way[i].column - way[i - 1].column, way[i].row - way[i - 1].row)
    is_here = match feature {
      :cliff => across <= 1 and up <= -3
      :hollow => up > 0 and way[..i].any(at => at.row >= way[i].row)
      :ridge => up > 0 and way.get(i + 1) is some(after) and after.row < way[i].row
      :long_slope => across >= 12 and up < 0
    }

    if is_here { return true }
  }

  false
}

test "cliffs, hollows, ridges and long slopes are each common in each hundred" {
  feature = each(Feature.all)
  for hundred in wild_puzzles.chunks(100) {
    expect hundred.count(puzzle => has_feature(puzzle.mountain, feature)) >= 25
  }
}
