// Turns meters into the picture's units, in which y points down and calm water is at 0.
import ../rules/pose { Pose }
import ../rules/vector { Vector, at }

const scale = 30.0

pub const left = -630.0
pub const top = -450.0
pub const width = 1080.0
pub const height = 610.0

pub fn px(meters: F64) -> F64 { (meters * scale * 10.0).round() / 10.0 }
pub fn xy(point: Vector) -> Text { "{px(point.x)} {px(-point.y)}" }
pub fn line(points: [Vector]) -> Text { "M" + points.map(xy).join("L") }
pub fn polygon(points: [Vector]) -> Text { line(points) + "Z" }
pub fn moved_to(point: Vector) -> Text { "translate({xy(point)})" }

pub fn box(from_x: F64, from_y: F64, to_x: F64, to_y: F64) -> Text {
  polygon([at(from_x, from_y), at(to_x, from_y), at(to_x, to_y), at(from_x, to_y)])
}

// The transform for anything that's drawn from the middle of the ship's keel.
pub fn aboard(pose: Pose) -> Text {
  "{moved_to(pose.to_world(at(0.0, 0.0)))} rotate({pose.lean.to_fixed(2)})"
}

// The point that's at these fractions of the picture's width and height.
pub fn point_at(across: F64, down: F64) -> Vector {
  at(left + across * width, -(top + down * height)) / scale
}
