// Simple mountains for other modules' tests.
import ./condition { Zone }
import ./mountain { Corner, Mountain }

pub fn corner(column: Int, row: Int, zone: Zone) -> Corner { Corner { column, row, zone } }

// A sheer drop of `height` rows from the picnic to level ground, all in one zone.
pub fn cliff(zone: Zone, height: Int) -> Mountain {
  Mountain {
    name: "Cliff",
    ground: [
      corner(0, height + 1, zone),
      corner(4, height + 1, zone),
      corner(4, 1, zone),
      corner(72, 1, zone),
    ],
    child_column: 66,
    max_boards: 2,
  }
}

// An even slope through all three zones, and then level ground.
pub fn hillside() -> Mountain {
  Mountain {
    name: "Hillside",
    ground: [
      corner(0, 12, :snow),
      corner(4, 12, :snow),
      corner(4, 10, :snow),
      corner(22, 7, :forest),
      corner(34, 5, :desert),
      corner(58, 1, :desert),
      corner(72, 1, :desert),
    ],
    child_column: 66,
    max_boards: 2,
  }
}
