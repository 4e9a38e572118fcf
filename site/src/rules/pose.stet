// How a ship lies in the water. Nothing moves it but its weight and its buoyancy.
import ./sea { Buoyancy, Sea, calm }
import ./ship { Ship, Weight }
import ./vector { Vector, at }

pub const gravity = 9.8

// Everything moves in fixed ticks, so a burst comes out the same at any frame rate.
pub const ticks_per_second = 120
pub const tick = 1.0 / F64(ticks_per_second)

// The moorings keep this point of the ship over x = 0, and leave it free to rise, fall and turn.
const pivot = at(0.0, 2.0)

// A real ship takes far longer to stop rocking than anyone would want to wait.
const heave_damping = 3.0
const roll_damping = 3.2
const gyration_per_beam = 0.17

// `height` is the pivot's, above calm water. `lean` is in degrees, and is positive toward the sea.
pub type Pose {
  height: F64,
  pub readonly lean: F64 = 0.0,
  rise_speed: F64 = 0.0,
  roll_speed: F64 = 0.0,
}

// Lowers a ship into calm water, and lets it come to rest.
pub fn Pose.resting(ship: Ship, weight: Weight) -> Pose {
  var pose = Pose { height: pivot.y - weight.amount / ship.beam }
  for _ in 0..60 * ticks_per_second {
    if not pose.float(ship, weight, calm) { break }
  }

  pose
}

pub fn Pose.to_world(self, on_ship: Vector) -> Vector {
  (on_ship - pivot).turned(@lean) + at(0.0, @height)
}

pub fn Pose.to_ship(self, in_world: Vector) -> Vector {
  (in_world - at(0.0, @height)).turned(-@lean) + pivot
}

pub fn Pose.outline(self, ship: Ship) -> List<Vector> {
  ship.outline().map(point => @to_world(point))
}

// Moves on by a tick. Returns false once the ship is still and its forces are in balance.
pub fn Pose.float(edit self, ship: Ship, weight: Weight, sea: Sea) -> ignorable Bool {
  center = @to_world(weight.center)
  lift = sea.buoyancy(@outline(ship)) else Buoyancy { area: 0.0, center }
  upthrust = gravity * lift.area / weight.amount
  rising = upthrust - gravity
  lever = center.x - lift.center.x
  rolling = (upthrust * lever / (gyration_per_beam * ship.beam).powi(2)).to_degrees()

  @rise_speed += (rising - heave_damping * @rise_speed) * tick
  @roll_speed += (rolling - roll_damping * @roll_speed) * tick
  @height += @rise_speed * tick
  @lean += @roll_speed * tick
  rising.abs() + @rise_speed.abs() > 0.01 or rolling.abs() + @roll_speed.abs() > 0.08
}
