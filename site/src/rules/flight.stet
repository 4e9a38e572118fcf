// One measure's flight, from the spout to wherever it lands.
import ./cargo { Cargo }
import ./pose { Pose, gravity, tick }
import ./ship { Hold, Ship, coaming_thickness, grain_height }
import ./vector { Vector, at }

// `hold` is set once the grain has dropped through a hatch.
pub data Grain { position: Vector, velocity: Vector, hold: Size? = none }

pub type Landing =
  | in_hold(hold: Size, column: Size)
  | on_shut_hatch(hold: Size)
  | on_ship
  | in_water

// Moves on by a tick, and says where the grain landed if it has. The wind is an acceleration.
pub fn Grain.fly(edit self, wind: F64, ship: Ship, pose: Pose, cargo: Cargo) -> Landing? {
  pull = at(if @hold is none { wind } else { 0.0 }, -gravity)
  @position += (@velocity + pull * (tick / 2.0)) * tick
  @velocity += pull * tick

  if @hold is some(hold) { return @fall_inside(hold, ship, pose, cargo) }
  if @position.y <= 0.0 { return :in_water }
  spot = pose.to_ship(@position)
  if is_solid(ship, spot) { return :on_ship }
  if ship.depth < spot.y <= ship.hatch_top() {
    below = try ship.holds.find_where(hold => hold.is_under_hatch(spot.x))
    if cargo.piles[below].is_strapped { return :on_shut_hatch(below) }
    @hold = below
  }

  none
}

pub data Arc { points: List<Vector>, landing: Landing }

// The whole flight that a grain would have in still air, if the ship kept still too.
pub fn arc(start: Grain, ship: Ship, pose: Pose, cargo: Cargo) -> Arc {
  var grain = start
  var points: List<Vector> = [start.position]
  loop {
    landed = grain.fly(0.0, ship, pose, cargo)
    points.push(grain.position)
    if landed is some(landing) { return Arc { points, landing } }
  }
}

// Inside a hold, grain that meets a wall runs down it.
fn Grain.fall_inside(edit self, index: Size, ship: Ship, pose: Pose, cargo: Cargo) -> Landing? {
  hold = ship.holds[index]
  spot = pose.to_ship(@position)
  x = if spot.y > ship.ceiling() {
    spot.x.clamp(hold.hatch_left(), hold.hatch_right())
  } else {
    spot.x.clamp(hold.left, hold.right())
  }

  if x != spot.x {
    @position = pose.to_world(at(x, spot.y))
    @velocity.x *= -0.1
  }

  column = hold.nearest_column(x)
  surface = grain_height(cargo.piles[index].columns[column].level)
  if spot.y <= surface { :in_hold(index, column) } else { none }
}

fn is_solid(ship: Ship, spot: Vector) -> Bool {
  if spot.y <= ship.depth { return spot.x.abs() <= ship.beam / 2.0 and spot.y >= 0.0 }
  if spot.y <= ship.hatch_top() and ship.holds.any(hold => is_coaming(hold, spot.x)) { return true }
  ship.fittings.any(fitting => {
    (spot.x - fitting.middle).abs() <= fitting.width / 2.0 and spot.y <= ship.depth + fitting.height
  })
}

fn is_coaming(hold: Hold, x: F64) -> Bool {
  not hold.is_under_hatch(x)
    and hold.hatch_left() - coaming_thickness <= x <= hold.hatch_right() + coaming_thickness
}
