// The dock's spout, and the arc that it throws.
import random
import ./pose { gravity }
import ./vector { Vector, at, polar }

// The spout turns about this point, which is where the grain sets out from.
pub const pivot = at(-14.5, 8.0)

// An angle is in degrees above the horizon, a force is in percent, and a duration is in tenths of a
// second.
pub const min_angle = 10
pub const max_angle = 75
pub const min_force = 1
pub const max_force = 100
pub const min_tenths = 1
pub const max_tenths = 60

pub type Angle = Int where min_angle <= it <= max_angle
pub type Force = Int where min_force <= it <= max_force
pub type Tenths = Int where min_tenths <= it <= max_tenths

pub const measures_per_second = 100

// These are in meters a second.
const idle_speed = 6.0
const speed_per_force = 0.1

pub data Aim { angle: Angle = 45, force: Force = 45, tenths: Tenths = 20 }

pub fn Aim.seconds(self) -> F64 { F64(@tenths) / 10.0 }
pub fn Aim.measures(self) -> Int { @tenths * measures_per_second / 10 }

pub fn Aim.velocity(self) -> Vector {
  polar(idle_speed + speed_per_force * F64(@force), F64(@angle))
}

// Moves each setting by some steps, as far as the end of its range.
pub fn Aim.nudged(self, angle: Int = 0, force: Int = 0, tenths: Int = 0) -> Aim {
  Aim {
    angle: (@angle + angle).clamp(min_angle, max_angle),
    force: (@force + force).clamp(min_force, max_force),
    tenths: (@tenths + tenths).clamp(min_tenths, max_tenths),
  }
}

// Sets the angle and the force so that the arc passes through a point, and peaks there if it can.
pub fn Aim.through(self, point: Vector) -> Aim {
  across = max(point.x - pivot.x, 0.5)
  up = point.y - pivot.y
  angle = (2.0 * up).atan2(across).to_degrees().round().to_int_clamped(min_angle, max_angle)
  direction = polar(1.0, F64(angle))
  drop = max(across * direction.y / direction.x - up, 0.01)
  speed = across / direction.x * (gravity / 2.0 / drop).sqrt()
  force = ((speed - idle_speed) / speed_per_force).round().to_int_clamped(min_force, max_force)
  Aim { ..self, angle, force }
}

// Each measure strays a little from the aim. That goes by its number, so there's no luck in it.
pub fn Aim.scattered(self, measure_number: Int) -> Vector {
  var dice = random.new(measure_number)
  twist = (dice.float() - dice.float()) * 1.5
  boost = (dice.float() - dice.float()) * 0.025
  @velocity().turned(twist) * (1.0 + boost)
}
