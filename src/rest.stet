// Tells when an orange that lies still, or nearly, has stopped for good.
import ./condition { ticks_per_second }
import ./geometry { Vector, meter }

// The orange is in one spot while it's within this distance of it, both across and up.
const max_drift = meter / 20

// It has stopped once it has been in one spot, in one condition, for longer than any condition
// lingers. Until then it might dry or thaw, and move on.
const stopping_ticks_in_one_condition = 3 * ticks_per_second

// On the very border of two zones, each condition can nudge it into the other zone without end. So
// it has also stopped after this long in one spot, whatever its condition.
const stopping_ticks_in_any_condition = 10 * ticks_per_second

// For how many ticks the orange has stayed in a spot.
pub data Stay { spot: Vector, ticks: Size = 0 }

fn Stay.after_tick_at(self, position: Vector) -> Stay {
  drift = position.minus(@spot)
  if max(drift.x.abs(), drift.y.abs()) > max_drift { return Stay { spot: position } }
  Stay { spot: @spot, ticks: @ticks + 1 }
}

// A new condition starts the first of these stays again, but not the second.
pub data Rest { in_one_condition: Stay, in_any_condition: Stay }

pub fn Rest.new(spot: Vector) -> Rest {
  Rest { in_one_condition: Stay { spot }, in_any_condition: Stay { spot } }
}

pub fn Rest.after_tick_at(self, position: Vector, is_same_condition: Bool) -> Rest {
  in_one_condition = if is_same_condition {
    @in_one_condition.after_tick_at(position)
  } else {
    Stay { spot: position }
  }

  Rest { in_one_condition, in_any_condition: @in_any_condition.after_tick_at(position) }
}

pub fn Rest.has_stopped(self) -> Bool {
  @in_one_condition.ticks >= stopping_ticks_in_one_condition
    or @in_any_condition.ticks >= stopping_ticks_in_any_condition
}
