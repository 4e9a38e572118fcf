// A slow, plain model of how a ship floats, for the other tests to share. It has no polygons and no
// ticks. Its numbers and its trigonometry are its own, so that a slip in the game's can't hide.
import ./cargo { Cargo }
import ./samples { box_ship, stowed }
import ./ship { Ship }

// A weight or an area, with its moments about the middle of the keel.
data Mass { amount: F64 = 0.0, across: F64 = 0.0, up: F64 = 0.0 }

fn Mass.add(edit self, amount: F64, x: F64, y: F64) {
  @amount += amount
  @across += amount * x
  @up += amount * y
}

// How far its center is to seaward of the keel.
fn Mass.offset(self, lean: F64) -> F64 {
  (@across * lean.to_radians().cos() + @up * lean.to_radians().sin()) / @amount
}

// A measure weighs 0.02, and is 50 cm wide and 5 cm high. The holds' floor is 70 cm up.
fn weight(ship: Ship, cargo: Cargo) -> Mass {
  var mass = Mass {}
  mass.add(ship.empty.amount, ship.empty.center.x, ship.empty.center.y)
  for hold, pile in cargo.piles {
    for i, column in pile.columns {
      x = ship.holds[hold].left + 0.25 + 0.5 * F64(i)
      for layer in 0..column.level { mass.add(0.02, x, 0.725 + 0.05 * F64(layer)) }
    }
  }

  mass
}

// Cuts the hull into thin strips from its bottom to its deck, and adds up the wet part of each.
fn displaced(ship: Ship, lean: F64, draft: F64) -> Mass {
  strips = 400
  width = ship.beam / F64(strips)
  (sine, cosine) = (lean.to_radians().sin(), lean.to_radians().cos())
  radius = ship.bilge_radius
  var mass = Mass {}
  for i in 0..strips {
    x = (F64(i) + 0.5) * width - ship.beam / 2.0
    into_bilge = max(0.0, x.abs() - ship.beam / 2.0 + radius)
    bottom = radius - (radius * radius - into_bilge * into_bilge).sqrt()
    top = min(ship.depth, (draft + x * sine) / cosine)
    if top > bottom { mass.add((top - bottom) * width, x, (top + bottom) / 2.0) }
  }

  mass
}

// How deep the middle of the keel lies if the ship is held at this lean.
pub fn draft(ship: Ship, cargo: Cargo, lean: F64) -> F64 {
  needed = weight(ship, cargo).amount
  var shallow = -20.0, deep = 20.0
  for _ in 0..24 {
    middle = (shallow + deep) / 2.0
    if displaced(ship, lean, middle).amount < needed { shallow = middle } else { deep = middle }
  }

  deep
}

// How far the weight is to seaward of the lift at this lean, in meters. She rolls that way.
pub fn lever(ship: Ship, cargo: Cargo, lean: F64) -> F64 {
  water = displaced(ship, lean, draft(ship, cargo, lean))
  weight(ship, cargo).offset(lean) - water.offset(lean)
}

test "the model agrees with the box's figures, as worked out by hand" {
  expect draft(box_ship, stowed(box_ship, [450, 900, 450]), 0.0).is_near(4.25, 0.001)

  // The center of weight is at (1.764, 3.072), for which the wall-sided formula gives 17.3°.
  cargo = stowed(box_ship, [0, 0, 900])
  expect lever(box_ship, cargo, 17.3) > 0.0 and lever(box_ship, cargo, 17.4) < 0.0
}
