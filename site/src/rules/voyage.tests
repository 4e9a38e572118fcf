import ./samples { box_job, box_ship, burst, run_out, stowed }
import ./ship { Ship }

const middle_hatch = Aim { angle: 45, force: 47, tenths: 10 }
const open_water = Aim { angle: 45, force: 100, tenths: 10 }

fn account(voyage: Voyage) -> (Int, Int, Int) {
  (voyage.cargo.ashore, voyage.cargo.aboard(), voyage.cargo.spilled)
}

// A voyage that has this much in each hold, and has been left to settle.
fn laden(loads: [Int], job: Job = box_job) -> Voyage {
  cargo = stowed(job.ship, loads, supply: job.supply)
  var voyage = Voyage { ..Voyage(job), cargo, phase: :settling }
  run_out(edit voyage)
  voyage
}

test "each burst is recorded with what became of it" {
  var voyage = Voyage(box_job)
  burst(edit voyage, middle_hatch)
  burst(edit voyage, Aim { ..open_water, tenths: 3 })
  expect account(voyage) == (2370, 100, 30) and voyage.phase == :moored
  expect voyage.bursts.map(each_burst => (each_burst.stowed, each_burst.spilled))
    == [(100, 0), (0, 30)]
}

test "nothing can be aimed, poured or shoveled until the last grain has landed" {
  var voyage = laden([0, 100, 0])
  voyage.set_aim(middle_hatch)
  voyage.pour()
  while voyage.phase == :pouring {
    voyage.set_aim(open_water)
    voyage.pour()
    voyage.shovel_out(1)
    voyage.advance()
  }

  expect voyage.aim == middle_hatch and account(voyage) == (2300, 200, 0)
}

test "the last burst is only what's left in the silo" {
  var voyage = Voyage(Job { ..box_job, supply: 130 })
  for _ in 0..3 { burst(edit voyage, middle_hatch) }
  expect account(voyage) == (0, 130, 0) and voyage.bursts.size == 2
}

test "an aim that hits at first misses once the ship has moved" {
  var voyage = Voyage(box_job)

  // The near hatch swings toward the quay and down, which takes it out of the arc.
  for _ in 0..5 { burst(edit voyage, Aim { angle: 45, force: 22, tenths: 15 }) }
  expect voyage.pose.lean < -5.0
  expect voyage.bursts[0].spilled == 0 and voyage.bursts[4].spilled > 100
}

test "the wind changes after each burst" {
  var voyage = Voyage(Job { ..box_job, winds: [0, 14] })
  for _ in 0..3 { burst(edit voyage, middle_hatch) }
  expect voyage.bursts.map(each_burst => each_burst.wind) == [0, 14, 0]
  expect voyage.bursts.map(each_burst => each_burst.spilled) == [0, 100, 0]
}

test "shoveling spills grain, but no more than the hold has" {
  var voyage = laden([10, 0, 300])
  before = voyage.pose.lean
  for hold in [0, 1, 2, 2] { voyage.shovel_out(hold) }
  run_out(edit voyage)
  expect account(voyage) == (2190, 250, 60) and voyage.pose.lean < before
}

test "a ship that dips a hatch sinks at the quay, and its cargo is spilled" {
  top_heavy = Ship { ..box_ship, empty: Weight { amount: 50.0, center: at(0.0, 5.0) } }
  voyage = laden([0, 0, 950], job: Job { ..box_job, ship: top_heavy })
  expect voyage.phase == :lost and account(voyage) == (1550, 0, 950)
}
