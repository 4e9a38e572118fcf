// A ship that's simple enough to work out by hand, for the other tests to share.
import ./cargo { Cargo }
import ./ship { Ship, Weight, lay_out }
import ./vector { at }

// It's a box 16 m wide, which draws 2 m when it's empty. The holds' middles are at -4.9, 0 and 4.9.
pub const box_ship = Ship {
  beam: 16.0,
  depth: 6.0,
  bilge_radius: 0.0,
  load_mark: 4.0,
  empty: Weight { amount: 32.0, center: at(0.0, 3.0) },
  holds: lay_out([(9, 5), (9, 5), (9, 5)]),
}

// Stows this many measures in each hold, spread level.
pub fn stowed(ship: Ship, measures: [Int], supply: Size = 5000) -> Cargo {
  var cargo = Cargo(supply, ship.capacities())
  for hold, count in measures {
    for i in 0..count { cargo.stow(hold, i % ship.holds[hold].columns) }
  }

  cargo
}
