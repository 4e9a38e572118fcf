// A ship that's simple enough to work out by hand, and steps that the rules' tests share.
import ./berth { Berth }
import ./cargo { Cargo }
import ./job { Goals, Job }
import ./recordings { Load }
import ./ship { Ship, Weight, lay_out }
import ./spout { Aim, Force }
import ./vector { at }
import ./voyage { Voyage }

// It's a box 16 m wide, which draws 2 m when it's empty. The holds' middles are at -4.9, 0 and 4.9.
pub const box_ship = Ship {
  beam: 16.0,
  depth: 6.0,
  bilge_radius: 0.0,
  load_mark: 4.0,
  empty: Weight { amount: 32.0, center: at(0.0, 3.0) },
  holds: lay_out([(9, 5), (9, 5), (9, 5)]),
}

pub const box_job = Job {
  name: "Box",
  briefing: "",
  weather: :noon,
  ship: box_ship,
  supply: 2500,
  lean_limit: 3.0,
  swell_height: 2.5,
  goals: Goals { order: 100, shifted: 100, bursts: 2, spilled: 10 },
}

// Stows this many measures in each hold, spread level.
pub fn stowed(ship: Ship, measures: [Int], supply: Size = 5000) -> Cargo {
  var cargo = Cargo(supply, ship.capacities())
  for hold, count in measures {
    for i in 0..count { cargo.stow(hold, i % ship.holds[hold].columns) }
  }

  cargo
}

// Runs a voyage until it's waiting for the player.
pub fn run_out(edit voyage: Voyage) {
  for _ in 0..40 * 120 {
    if not voyage.is_moving() { return }
    voyage.advance()
  }

  panic("the ship is still moving after 40 seconds")
}

pub fn burst(edit voyage: Voyage, aim: Aim) {
  voyage.set_aim(aim)
  voyage.pour()
  run_out(edit voyage)
}

// Most aims miss the ship. So this changes the force to suit the hatch, if any force does.
pub fn aimed_at(take voyage: Voyage, hold: Int, aim: Aim) -> Aim {
  var forces = List<Force>()
  for force in 1..=100 by 3 {
    voyage.set_aim(Aim { ..aim, force })
    if voyage.arc().landing is :in_hold(hit, _) and hit == hold { forces.push(force) }
  }

  Aim { ..aim, force: forces.get(forces.size / 2) else aim.force }
}

pub fn pour_into(edit voyage: Voyage, hold: Int, aim: Aim) {
  voyage.set_aim(aimed_at(voyage, hold, aim))
  voyage.pour()
  while voyage.phase == :pouring { voyage.advance() }
}

pub fn wait_until_still(edit berth: Berth) {
  while berth.voyage.is_moving() { berth.advance() }
}

// Returns once the last grain has landed, when she's still rocking.
pub fn pour_from(edit berth: Berth, aim: Aim) {
  berth.set_aim(aim)
  berth.pour()
  while berth.voyage.phase == :pouring { berth.advance() }
}

pub fn loaded(load: Load) -> Berth {
  var berth = Berth(load.job)
  for (angle, force, tenths) in load.bursts {
    pour_from(edit berth, Aim { angle, force, tenths })
    wait_until_still(edit berth)
  }

  berth
}
