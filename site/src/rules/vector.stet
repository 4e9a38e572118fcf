// A position or a velocity, in meters. x points from the quay to the sea, and y points up.
pub data Vector { x: F64 = 0.0, y: F64 = 0.0 }
pub Vector is vector

pub fn at(x: F64, y: F64) -> Vector { Vector { x, y } }

// The vector of this length that points `degrees` above the horizon.
pub fn polar(length: F64, degrees: F64) -> Vector { at(length, 0.0).turned(-degrees) }

// Turns clockwise, as a ship does when it leans to the sea.
pub fn Vector.turned(self, degrees: F64) -> Vector {
  (sine, cosine) = (degrees.to_radians().sin(), degrees.to_radians().cos())
  at(@x * cosine + @y * sine, @y * cosine - @x * sine)
}
