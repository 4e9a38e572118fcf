// Plays games on the fleet's own ships, and checks each pose that the harbor master could read.
import ./fleet
import ./hydrostatics
import ./job { Job }
import ./pile { Column }
import ./samples { pour_into, run_out }
import ./spout { Aim }
import ./survey
import ./vector { at }
import ./voyage { Voyage }

// She's called still up to 4 mm from her level, and her bilges' flat facets sink her up to 3 more.
const draft_tolerance = 0.007

// The sliver that those facets cut off can move a light ship's lift by 4 mm, if one bilge is dry.
const lever_tolerance = 0.005
const lean_tolerance = 0.05

fn expect_balanced(voyage: Voyage) {
  (ship, cargo, lean) = (voyage.job.ship, voyage.cargo, voyage.pose.lean)
  expect hydrostatics.lever(ship, cargo, lean).is_near(0.0, lever_tolerance)

  // Near a posted limit the angle itself matters. From either side she has to roll back to it.
  if lean.abs() < 5.0 {
    expect hydrostatics.lever(ship, cargo, lean - lean_tolerance) > 0.0
    expect hydrostatics.lever(ship, cargo, lean + lean_tolerance) < 0.0
  }
}

fn expect_fair_survey(voyage: Voyage) {
  (ship, lean) = (voyage.job.ship, voyage.pose.lean)
  draft = hydrostatics.draft(ship, voyage.cargo, lean)
  tilt = lean.abs().to_radians()
  lower_mark = ship.load_mark * tilt.cos() - ship.beam / 2.0 * tilt.sin() - draft
  expect voyage.pose.to_world(at(0.0, 0.0)).y.is_near(-draft, draft_tolerance)
  expect survey.mark_height(ship, voyage.pose).is_near(lower_mark, draft_tolerance)

  if lower_mark.abs() > draft_tolerance {
    var trial = copy voyage
    expect trial.depart() == (lower_mark > 0.0 and lean.abs() <= voyage.job.lean_limit)
  }
}

// Wheat stands at up to 23° from the true level, and a step may be one measure higher than that.
fn can_stand(from: Column, to: Column, downhill_lean: F64) -> Bool {
  slope = (F64(from.level - to.level - 1) * 0.05 / 0.5).atan().to_degrees()
  from.level == 0 or to.level == to.capacity or slope + downhill_lean <= 23.0
}

fn expect_piles_at_rest(voyage: Voyage) {
  for pile in voyage.cargo.piles {
    for i in 1..pile.columns.size {
      expect can_stand(pile.columns[i - 1], pile.columns[i], voyage.pose.lean)
      expect can_stand(pile.columns[i], pile.columns[i - 1], -voyage.pose.lean)
    }
  }
}

fn settle_and_check(edit voyage: Voyage) {
  run_out(edit voyage)
  if voyage.phase == :lost { return }
  expect voyage.phase == :moored
  expect_balanced(voyage)
  expect_fair_survey(voyage)
  expect_piles_at_rest(voyage)
}

type Shovelfuls = Int where 0 <= it <= 4

// A player who doesn't wait takes the next turn while she's still rocking.
data Turn { hold: u8, aim: Aim, shoveled_hold: u8, shovelfuls: Shovelfuls, is_hurried: Bool }

test "in any game, a moored ship balances her cargo, and her piles are at rest" (
  number: u8,
  turns: [Turn; 5],
) {
  set_time_limit(180s)
  var voyage = Voyage(fleet.jobs[number % fleet.jobs.size])
  holds = voyage.cargo.piles.size
  for turn in turns {
    pour_into(edit voyage, turn.hold % holds, turn.aim)
    if not turn.is_hurried { settle_and_check(edit voyage) }
    for _ in 0..turn.shovelfuls { voyage.shovel_out(turn.shoveled_hold % holds) }
  }

  settle_and_check(edit voyage)
}

test "each ship is in balance all the way from empty to overloaded, and back to fit" {
  set_time_limit(120s)

  // `pour_into` makes no allowance for wind, and would empty the silo into the harbor.
  var voyage = Voyage(Job { ..fleet.jobs[each(0..fleet.jobs.size)], winds: [0] })
  settle_and_check(edit voyage)
  holds = List.filled_by(voyage.cargo.piles.size, hold => hold)
  for _ in 0..40 {
    if voyage.pose.to_world(at(0.0, voyage.job.ship.load_mark)).y < 0.0 { break }
    slack = holds.filter(hold => not voyage.cargo.piles[hold].is_full())
    highest = slack[if voyage.pose.lean > 0.0 { 0 } else { slack.size - 1 }]
    pour_into(edit voyage, highest, Aim { angle: 40, tenths: 10 })
    settle_and_check(edit voyage)
  }

  expect voyage.faults().has(:mark_underwater)
  for _ in 0..40 {
    if voyage.faults().is_empty() { break }
    laden = holds.filter(hold => voyage.cargo.piles[hold].measures() > 0)
    voyage.shovel_out(laden[if voyage.pose.lean < 0.0 { 0 } else { laden.size - 1 }])
    settle_and_check(edit voyage)
  }

  expect voyage.depart()
}
