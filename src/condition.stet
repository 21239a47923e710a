// The zones, the conditions that they cause, and how each condition changes a bounce.
import ./geometry { meter }

// Time passes in ticks, and a speed is the distance covered in one tick.
pub const ticks_per_second = 20
pub const meter_per_second = meter / ticks_per_second

pub table Zone | condition: Condition {
  snow         | :frozen
  forest       | :wet
  desert       | :warm
}

// Of the speed with which the orange hits a surface, `spring` percent comes back as a bounce, and
// `grip` percent is taken off its speed along that surface. `firmness` is the speed of a hit that
// bruises it, in meters a second. It keeps the condition for `linger` ticks outside its zone.
pub table Condition | spring: Int | grip: Int | firmness: Int | linger: Int {
  frozen            | 85          | 20        | 15            | 30
  wet               | 0           | 120       | 12            | 40
  warm              | 20          | 4         | 8             | 20
}

// Every bounce loses this much as well. Gravity acts a whole tick at a time, which can add as much
// to a bounce, and without the loss a small one would repeat forever.
const bounce_loss = meter_per_second / 2

// A speed split in two: at right angles to a surface, and along it in either direction.
pub data Split { across: Int, along: Int }

// Takes the speed toward a surface, and returns the speed away from it.
pub fn Condition.rebound(self, hit: Split) -> Split {
  require hit.across >= 0

  // A bounce never adds speed, or reverses the orange along the surface.
  claim 0 <= result.across <= hit.across
  claim 0 <= result.along <= hit.along or hit.along <= result.along <= 0

  // Frozen, it bounces high.
  claim if self == :frozen and hit.across >= 4 * meter_per_second {
    10 * result.across >= 7 * hit.across
  }

  // Wet, it never bounces, and it sticks unless the hit is a glancing one.
  claim if self == :wet { result.across == 0 }
  claim if self == :wet and hit.along.abs() <= hit.across { result.along == 0 }

  // Warm, it hardly bounces and is hardly slowed, so it rolls.
  claim if self == :warm { 5 * result.across <= hit.across }
  claim if self == :warm { 20 * (hit.along.abs() - result.along.abs()) <= hit.across }

  across = max(hit.across * @spring / 100 - bounce_loss, 0)
  braking = min(hit.across * @grip / 100, hit.along.abs())
  Split { across, along: hit.along - hit.along.sign() * braking }
}

// Takes the speed of a hit or a wedge. Twice the bruising speed leaves two bruises, and so on.
pub fn Condition.bruises_from(self, speed: Int) -> Int {
  require speed >= 0
  claim result >= 0

  speed / (@firmness * meter_per_second)
}

// The orange's condition, and for how many ticks it has been outside the zone that causes it.
pub data Peel { condition: Condition, ticks_away: Size = 0 }

// How long each condition lingers is claimed by follows_zone, in fall_rules.stet.
pub fn Peel.after_tick_in(self, zone: Zone) -> Peel {
  // Only the zone that the orange is in can give it a new condition.
  claim result.condition == @condition or result.condition == zone.condition
  claim result.ticks_away == if result.condition == zone.condition { 0 } else { @ticks_away + 1 }

  if zone.condition == @condition or @ticks_away >= @condition.linger {
    return Peel { condition: zone.condition }
  }

  Peel { condition: @condition, ticks_away: @ticks_away + 1 }
}
