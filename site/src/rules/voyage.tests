import ./fleet
import ./hydrostatics
import ./samples { box_job, box_ship, burst, run_out, stowed }
import ./ship { Ship }

const middle_hatch = Aim { angle: 45, force: 47, tenths: 10 }
const open_water = Aim { angle: 45, force: 100, tenths: 10 }

fn account(voyage: Voyage) -> (Int, Int, Int) {
  (voyage.cargo.ashore, voyage.cargo.aboard(), voyage.cargo.spilled)
}

// She's left to come to rest with this cargo, at the quay or else on the crossing that's given.
fn resting_with(job: Job, cargo: Cargo, crossing: Crossing? = none) -> Voyage {
  bursts = [Burst { aim: Aim {}, wind: 0, stowed: cargo.aboard(), spilled: cargo.spilled }]
  phase: Phase = if crossing is none { :settling } else { :at_sea }
  var voyage = Voyage { ..Voyage(job), cargo, bursts, crossing, phase }
  run_out(edit voyage)
  voyage
}

// She has this much in each hold, spread level.
pub fn laden(loads: [Int], job: Job = box_job) -> Voyage {
  resting_with(job, stowed(job.ship, loads, supply: job.supply))
}

test "each burst is recorded with what became of it" {
  var voyage = Voyage(box_job)
  burst(edit voyage, middle_hatch)
  burst(edit voyage, Aim { ..open_water, tenths: 3 })
  expect account(voyage) == (2370, 100, 30) and voyage.phase == :moored
  expect voyage.bursts.map(each_burst => (each_burst.stowed, each_burst.spilled))
    == [(100, 0), (0, 30)]
}

test "nothing can be aimed, poured or shoveled until the last grain has landed" {
  var voyage = laden([0, 100, 0])
  voyage.set_aim(middle_hatch)
  voyage.pour()
  while voyage.phase == :pouring {
    voyage.set_aim(open_water)
    voyage.pour()
    voyage.shovel_out(1)
    voyage.advance()
  }

  expect voyage.aim == middle_hatch and account(voyage) == (2300, 200, 0)
}

test "the last burst is only what's left in the silo" {
  var voyage = Voyage(Job { ..box_job, supply: 130 })
  for _ in 0..3 { burst(edit voyage, middle_hatch) }
  expect account(voyage) == (0, 130, 0) and voyage.bursts.size == 2
}

test "an aim that hits at first misses once the ship has moved" {
  var voyage = Voyage(box_job)

  // The near hatch swings toward the quay and down, which takes it out of the arc.
  for _ in 0..5 { burst(edit voyage, Aim { angle: 45, force: 22, tenths: 15 }) }
  expect voyage.pose.lean < -5.0
  expect voyage.bursts[0].spilled == 0 and voyage.bursts[4].spilled > 100
}

test "a heap rises where the arc ends, and stands at wheat's angle of repose" {
  var voyage = Voyage(box_job)
  voyage.set_aim(Aim { ..middle_hatch, force: each(44, 47, 50), tenths: 20 })
  :in_hold(1, column) = voyage.arc().landing else panic("it missed the middle hatch")
  voyage.pour()
  run_out(edit voyage)
  levels = voyage.cargo.piles[1].columns.map(each_column => each_column.level)
  expect levels.max() == levels[column]

  // Four columns are 2 m, over which a slope of 23° drops 0.85 m, or 17 measures.
  expect 15 <= levels[column] - levels[if column < 4 { column + 4 } else { column - 4 }] <= 18
}

test "the wind changes after each burst" {
  var voyage = Voyage(Job { ..box_job, winds: [0, 14] })
  for _ in 0..3 { burst(edit voyage, middle_hatch) }
  expect voyage.bursts.map(each_burst => each_burst.wind) == [0, 14, 0]
  expect voyage.bursts.map(each_burst => each_burst.spilled) == [0, 100, 0]
}

test "shoveling spills grain, but no more than the hold has" {
  var voyage = laden([10, 0, 300])
  before = voyage.pose.lean
  for hold in [0, 1, 2, 2] { voyage.shovel_out(hold) }
  run_out(edit voyage)
  expect account(voyage) == (2190, 250, 60) and voyage.pose.lean < before
}

test "a ship that dips a hatch sinks at the quay, and its cargo is spilled" {
  top_heavy = Ship { ..box_ship, empty: Weight { amount: 50.0, center: at(0.0, 5.0) } }
  voyage = laden([0, 0, 950], job: Job { ..box_job, ship: top_heavy })
  expect voyage.phase == :lost and account(voyage) == (1550, 0, 950)
}

// The box's mark is 4 m up, and it sinks to there with (4 * 16 - 32) / 0.02 = 1,600 measures.
test "departure is refused once the mark is underwater" {
  var light = laden([500, 590, 500]), heavy = laden([500, 610, 500])
  expect light.depart()
  expect not heavy.depart() and heavy.faults() == [:mark_underwater]
}

test "a lean within the limit can still dip either mark" {
  var voyage = laden(each([450, 550, 550], [550, 550, 450]))
  expect not voyage.depart() and voyage.faults() == [:mark_underwater]
}

// By the wall-sided formula, 150 measures spread level in a side hold lean the box by 3°.
test "departure is refused past the lean limit, on either side" {
  (near, far) = each((1, 0), (0, 1))
  var within = laden([144 * near, 0, 144 * far]), past = laden([153 * near, 0, 153 * far])
  expect within.depart()
  expect not past.depart() and past.faults() == [:leans_too_far]
}

expect laden([300, 800, 600]).faults() == [:mark_underwater, :leans_too_far]

fn sailed(loads: [Int], job: Job = box_job) -> Voyage {
  var voyage = laden(loads, job: job)
  expect voyage.depart()
  run_out(edit voyage)
  voyage
}

test "the swell shifts slack holds, and can't shift a full one" {
  (full, slack) = (sailed([0, 980, 0]), sailed([330, 320, 330]))
  expect full.phase == :arrived and full.crossing?.shifted == 0
  expect slack.phase == :arrived and (slack.crossing?.shifted else 0) > 20
}

test "each ship meets her own job's swell" {
  job = Job { ..box_job, swell_height: each(1.0, 3.5) }
  var voyage = laden([330, 320, 330], job: job), highest = 0.0
  expect voyage.depart()
  while voyage.is_moving() {
    voyage.advance()
    highest = max(highest, voyage.sea().height_at(0.0))
  }

  expect highest.is_near(job.swell_height, 0.001) and voyage.phase == :arrived
}

test "a top-heavy ship can pass its survey, and still capsize" {
  top_heavy = Ship { ..box_ship, empty: Weight { amount: 32.0, center: at(0.0, 10.0) } }
  voyage = sailed([450, 450, 450], job: Job { ..box_job, ship: top_heavy })
  expect voyage.phase == :lost and account(voyage) == (1150, 0, 1350)
}

test "the Heron can be rolled over by grain in her wide hold, as her briefing warns" {
  expect sailed([432, 500, 432], job: fleet.heron).phase == :lost
}

test "a ship that comes to rest with a hatch underwater sinks" {
  awash = Ship { ..box_ship, empty: Weight { amount: 80.0, center: at(1.0, 2.0) } }
  job = Job { ..box_job, ship: awash }
  expect Voyage(job).pose.to_world(at(6.15, 6.5)).y < 0.0
  expect laden([], job: job).phase == :lost
}

// A box whose own weight is this far to seaward of her keel.
fn off_balance(offset: F64) -> Job {
  ship = Ship { ..box_ship, empty: Weight { amount: 32.0, center: at(offset, 3.0) } }
  Job { ..box_job, ship }
}

// A cargo for the box that's just one step of this many measures, in a hold's first column.
fn step_in(hold: Size, measures: Int) -> Cargo {
  var cargo = stowed(box_ship, [], supply: box_job.supply)
  for _ in 0..measures { cargo.stow(hold, 0) }
  cargo
}

test "a ship isn't moored while the last of her roll has left a pile about to slide" {
  hold = each(0..3)

  // This closes in on the lean at which the step gives way.
  var stands = 0.0, slides = 1.0
  for _ in 0..40 {
    offset = (stands + slides) / 2.0
    var voyage = resting_with(off_balance(offset), step_in(hold, 4))
    if voyage.cargo.piles[hold].columns[0].level == 4 { stands = offset } else { slides = offset }
    expect voyage.phase == :moored and not voyage.cargo.slide(voyage.pose.lean, 23.0)
  }

  expect 0.0 < stands < slides < 1.0
}

// A box that's this much off balance, left to steady after the swell with one measure in it.
fn sailed_off_balance(offset: F64, hold: Size) -> Voyage {
  cargo = step_in(hold, 1)
  var crossing = Crossing(cargo)
  while not crossing.is_over() { crossing.advance(cargo, 0.0) }
  resting_with(off_balance(offset), cargo, crossing: crossing)
}

test "a ship doesn't arrive while the last of her roll has left a pile about to slide" {
  hold = each(0..3)

  // This closes in on the list at which one more measure gives way as she steadies after the swell.
  var stands = 0.0, slides = 1.0
  upright = sailed_off_balance(stands, hold).cargo
  for _ in 0..40 {
    offset = (stands + slides) / 2.0
    var voyage = sailed_off_balance(offset, hold)
    if voyage.cargo == upright { stands = offset } else { slides = offset }
    expect voyage.phase == :arrived and not voyage.cargo.slide(voyage.pose.lean, 6.0)
  }

  expect 0.0 < stands < slides < 1.0
}

test "ten knots of wind carry grain half a meter in its first second" {
  knots = each(-10, 10)
  var still = Voyage(box_job), blown = Voyage(Job { ..box_job, winds: [knots] })
  still.pour()
  blown.pour()
  for _ in 0..120 {
    still.advance()
    blown.advance()
  }

  drift = blown.stream.airborne[0].position - still.stream.airborne[0].position
  expect drift.x.is_near(0.5.copysign(F64(knots)), 0.001) and drift.y == 0.0
}

test "at sea a heap slumps nearly level, even with no swell" {
  var voyage = Voyage(Job { ..box_job, swell_height: 0.0 })
  burst(edit voyage, Aim { ..middle_hatch, tenths: 20 })
  expect voyage.depart()
  run_out(edit voyage)
  levels = voyage.cargo.piles[1].columns.map(column => column.level)
  for i in 1..levels.size { expect (levels[i] - levels[i - 1]).abs() <= 2 }
  expect (voyage.crossing?.shifted else 0) > 10
}

// Its step's roughness holds 0.618 of a measure, and the rest of it makes a slope of 2.19°.
test "at sea a lone measure slides once a list of 3.81° makes its slope 6°" {
  (gentle, steep) = (sailed_off_balance(0.57, 1), sailed_off_balance(0.59, 1))
  expect 3.7 < gentle.pose.lean < 3.81 < steep.pose.lean < 3.9
  expect gentle.crossing?.shifted == 0 and steep.crossing?.shifted == 1
}

test "a ship has stopped rolling by the time that she arrives" {
  voyage = sailed([330, 320, 330])
  expect hydrostatics.lever(box_ship, voyage.cargo, voyage.pose.lean - 0.05) > 0.0
  expect hydrostatics.lever(box_ship, voyage.cargo, voyage.pose.lean + 0.05) < 0.0
}
