// The surface of the water, and the part of a shape that's under it.
import ./vector { Vector, at }

// The distance from a swell's crest to where it crosses the level of calm water.
const swell_reach = 13.0

// One crest, with a shallow trough before and after it.
pub data Sea { crest_x: F64 = 0.0, crest_height: F64 = 0.0 }

pub const calm = Sea {}

pub fn Sea.height_at(self, x: F64) -> F64 {
  if @crest_height == 0.0 { return 0.0 }
  spread = ((x - @crest_x) / swell_reach).powi(2)
  @crest_height * (1.0 - spread) * (-spread / 2.0).exp()
}

// Cuts a polygon off at the waterline.
pub fn Sea.submerged(self, outline: [Vector]) -> List<Vector> {
  depths = outline.map(point => @height_at(point.x) - point.y)
  var kept = List<Vector>()
  for i, point in outline {
    next = (i + 1) % outline.size
    if depths[i] > 0.0 { kept.push(point) }
    if (depths[i] > 0.0) != (depths[next] > 0.0) {
      kept.push(point + (outline[next] - point) * (depths[i] / (depths[i] - depths[next])))
    }
  }

  kept
}

// The water lifts a shape by the area that's under it, and acts at the center of that area.
pub data Buoyancy { area: F64, center: Vector }

// The outline has to be counterclockwise. Returns none if it's clear of the water.
pub fn Sea.buoyancy(self, outline: [Vector]) -> Buoyancy? {
  shape = @submerged(outline)
  var area = 0.0, moment = Vector {}
  for i, point in shape {
    next = shape[(i + 1) % shape.size]
    triangle = (point.x * next.y - next.x * point.y) / 2.0
    area += triangle
    moment += (point + next) * (triangle / 3.0)
  }

  if area > 0.0 { Buoyancy { area, center: moment / area } } else { none }
}
