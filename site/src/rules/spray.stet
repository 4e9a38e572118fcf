// Spilled grain on its way to the bottom. It's only for show, since it has been counted already.
import ./flight { Grain }
import ./pose { gravity, tick }
import ./vector { Vector, at }

const visible_depth = 1.6

pub type Spray { pub readonly grains: List<Grain> = [] }

pub fn Spray.new() -> Spray { Spray {} }
pub fn Spray.add(edit self, grain: Grain) { @grains.push(grain) }

// Throws a grain up from a point. Successive numbers fan out to either side.
pub fn Spray.bounce(edit self, position: Vector, number: Int, drift: F64 = 0.0) {
  velocity = at(drift + 2.0 * F64(number).sin(), 3.0 + F64(number * 5).cos())
  @add(Grain { position, velocity })
}

pub fn Spray.advance(edit self) {
  for edit grain in @grains {
    grain.velocity = if grain.position.y > 0.0 {
      grain.velocity - at(0.0, gravity * tick)
    } else {
      at(grain.velocity.x * 0.9, -1.8)
    }

    grain.position += grain.velocity * tick
  }

  @grains.retain(grain => grain.position.y > -visible_depth)
}
