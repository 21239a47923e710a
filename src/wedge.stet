// A wedge is where the orange jams in a crack, and loses all its speed. Only this module can make a
// Wedge, so its claims cover every wedge of every fall.
import ./hit { bruising_speed, squared }
import ./snapshot { Snapshot }

// `speed` is all the speed that the orange still had, rounded down.
pub type Wedge { pub readonly before: Snapshot, pub readonly speed: Int, pub readonly bruises: Int }
  claim @speed >= 0 and @bruises == @speed / bruising_speed(@before.condition)
  claim @speed * @speed
    <= squared(@before.velocity.x, @before.velocity.y)
    < (@speed + 1) * (@speed + 1)

pub fn Wedge.new(before: Snapshot) -> Wedge {
  speed = before.velocity.length()
  Wedge { before, speed, bruises: before.condition.bruises_from(speed) }
}
