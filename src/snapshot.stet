// The orange at one moment of a fall.
import ./condition { Condition }
import ./geometry { Vector }

pub data Snapshot {
  tick: Int,
  position: Vector,
  velocity: Vector,
  condition: Condition,
  ticks_away: Size = 0,   // For how long it has been outside the zone that causes its condition.
  path_index: Size = 0,   // Which point of the fall's path it's at.
  hit_count: Size = 0,    // How many of the fall's hits came before it.
  wedge_count: Size = 0,  // And how many of its wedges.
}
