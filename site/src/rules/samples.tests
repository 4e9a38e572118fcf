// A ship that's simple enough to work out by hand, for the other tests to share.
import ./cargo { Cargo }
import ./gang { Work }
import ./job { Goals, Job }
import ./ship { Ship, Weight, lay_out }
import ./spout { Aim, Angle, Force, Tenths }
import ./vector { at }
import ./voyage { Voyage }

// It's a box 16 m wide, which draws 2 m when it's empty. The holds' middles are at -4.9, 0 and 4.9.
pub const box_ship = Ship {
  beam: 16.0,
  depth: 6.0,
  bilge_radius: 0.0,
  load_mark: 4.0,
  empty: Weight { amount: 32.0, center: at(0.0, 3.0) },
  holds: lay_out([(9, 5), (9, 5), (9, 5)]),
}

pub const box_job = Job {
  name: "Box",
  briefing: "",
  weather: :noon,
  ship: box_ship,
  supply: 2500,
  lean_limit: 3.0,
  swell_height: 2.5,
  goals: Goals { order: 100, shifted: 100, bursts: 2, spilled: 10 },
}

// Stows this many measures in each hold, spread level.
pub fn stowed(ship: Ship, measures: [Int], supply: Size = 5000) -> Cargo {
  var cargo = Cargo(supply, ship.capacities())
  for hold, count in measures {
    for i in 0..count { cargo.stow(hold, i % ship.holds[hold].columns) }
  }

  cargo
}

// Runs a voyage until it's waiting for the player.
pub fn run_out(edit voyage: Voyage) {
  for _ in 0..40 * 120 {
    if not voyage.is_moving() { return }
    voyage.advance()
  }

  panic("the ship is still moving after 40 seconds")
}

pub fn burst(edit voyage: Voyage, aim: Aim) {
  voyage.set_aim(aim)
  voyage.pour()
  run_out(edit voyage)
}

// Most aims miss the ship. So this changes the force to suit the hatch, if any force does.
pub fn aimed_at(take voyage: Voyage, hold: Int, aim: Aim) -> Aim {
  var forces = List<Force>()
  for force in 1..=100 by 3 {
    voyage.set_aim(Aim { ..aim, force })
    if voyage.arc().landing is :in_hold(hit, _) and hit == hold { forces.push(force) }
  }

  Aim { ..aim, force: forces.get(forces.size / 2) else aim.force }
}

pub fn pour_into(edit voyage: Voyage, hold: Int, aim: Aim) {
  voyage.set_aim(aimed_at(voyage, hold, aim))
  voyage.pour()
  while voyage.phase == :pouring { voyage.advance() }
}

// The bursts that earn three stars on each of the fleet's ships.
pub const solutions: List<List<(Angle, Force, Tenths)>> = [
  [(30, 15, 40), (30, 58, 40), (30, 36, 40)],
  [(40, 20, 34), (35, 63, 34), (30, 63, 34), (45, 23, 34)],
  [(30, 41, 45), (30, 65, 31), (30, 40, 45), (30, 61, 30)],
  [(30, 26, 45), (65, 64, 45), (30, 29, 45), (40, 49, 45)],
  [(30, 14, 14), (30, 66, 21), (30, 15, 15), (30, 64, 22), (30, 17, 14)],
  [(30, 47, 47), (45, 72, 33), (50, 1, 59), (30, 80, 34), (30, 36, 48)],
  [(45, 16, 31), (45, 61, 45), (45, 16, 31), (45, 58, 45)],
]

// The Curlew needs this after her bursts. The others need no work.
pub const curlew_work: List<(Size, Work)> = [(0, :strap), (2, :trim)]
