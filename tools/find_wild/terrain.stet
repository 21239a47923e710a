// Sketches random mountains. They look right, but most of them aren't good puzzles.
import random { Rng }
import /src/board { columns, rows }
import /src/condition { Zone }
import /src/mountain { Corner, Mountain }

const ledge_width = 4
const narrowest_zone = 7

// The child stands on a floor at the foot of the mountain. In a valley, that's left of column 55.
pub table Foot | first_column: Int | last_column: Int {
  valley       | 36                | 50
  plain        | 53                | 64
}

// `zones` go from left to right, and start with snow.
pub fn sketch(edit rng: Rng, foot: Foot, zones: [Zone], max_boards: Size) -> Mountain {
  loop {
    var ground = descent(edit rng, foot) else continue
    floor = ground[ground.size - 1]
    child_column = floor.column + rng.between(2, 4)
    ground += far_side(edit rng, child_column + rng.between(3, 6), floor.row)
    if paint_zones(edit rng, edit ground, zones) {
      return Mountain { name: "", ground, child_column, max_boards }
    }
  }
}

type Feature = slope | long_slope | shelf | cliff | hollow | ridge

// Each step is so many columns across and so many rows up.
fn steps(edit rng: Rng, feature: Feature) -> List<(Int, Int)> {
  match feature {
    :slope => [(rng.between(4, 9), -rng.between(1, 4))]
    :long_slope => [(rng.between(12, 22), -rng.between(2, 8))]
    :shelf => [(rng.between(5, 10), 0)]
    :cliff => [(rng.between(3, 6), -rng.between(0, 1)), (1, -rng.between(3, 7))]
    :hollow => [
      (rng.between(1, 4), -rng.between(2, 4)),
      (rng.between(2, 6), 0),
      (rng.between(1, 3), rng.between(1, 2)),
    ]
    :ridge => [(rng.between(2, 5), rng.between(1, 2)), (rng.between(2, 5), -rng.between(2, 4))]
  }
}

fn corner(column: Int, row: Int) -> Corner { Corner { column, row, zone: :snow } }

// The ground from the picnic to the start of the floor, or none if the features don't get there.
fn descent(edit rng: Rng, foot: Foot) -> List<Corner>? {
  summit = rng.between(16, rows - 1)
  length = rng.between(foot.first_column, foot.last_column)
  var column = ledge_width, row = summit - rng.between(2, 4)
  var ground: List<Corner> = [corner(0, summit), corner(column, summit), corner(column, row)]
  while column < length {
    feature = Feature.all[rng.below(Feature.all.size)]
    for (across, up) in steps(edit rng, feature) {
      column += across
      row += up
      if column > foot.last_column or not (1 <= row <= summit - 2) { return none }
      ground.push(corner(column, row))
    }
  }

  if row > 4 or ground.count(other => other.row <= row) > 1 { return none }
  ground
}

// The ground from the end of the floor to the right edge. It rises again if there's room.
fn far_side(edit rng: Rng, floor_end: Int, floor_row: Int) -> List<Corner> {
  if floor_end > columns - 4 { return [corner(columns, floor_row)] }

  var ground: List<Corner> = [corner(floor_end, floor_row)]
  var column = floor_end + rng.between(1, 6)
  while column <= columns - 4 {
    ground.push(corner(column, floor_row + rng.between(1, 6)))
    column += rng.between(5, 12)
  }

  ground + [corner(columns, floor_row + rng.between(1, 4))]
}

// Starts each zone at a random corner. Returns false if that leaves one too narrow.
fn paint_zones(edit rng: Rng, edit ground: List<Corner>, zones: [Zone]) -> Bool {
  borders = rng.sample(ground.map(at => at.column), zones.size - 1).sorted()
  var start = 0
  for end in borders + [columns] {
    if end - start < narrowest_zone { return false }
    start = end
  }

  for edit at in ground {
    at.zone = zones[borders.count(border => border <= at.column)]
  }

  true
}
