// The Curlew is designed so that her three stars need both trimming and strapping.
import ./fleet { curlew, stars_after }
import ./gang { Work }
import ./job { Job }
import ./recordings { curlew_load, curlew_work }
import ./samples { loaded, pour_into, run_out }
import ./spout { Aim }
import ./voyage { Voyage, laden }

fn can_deliver(loads: [Int], job: Job) -> Bool {
  var voyage = laden(loads, job: job)
  voyage.cargo.aboard() >= job.goals.order and voyage.depart()
}

// The silo would run out before her big holds were both full, so this one has more.
const well_supplied_curlew = Job { ..curlew, supply: 3200 }

test "the Curlew's order can't pass with either of her big holds full or empty" {
  set_time_limit(120s)
  capacities = well_supplied_curlew.ship.capacities().map(columns => columns.sum(n => Int(n)))
  (fixed, other) = each((0, 2), (2, 0))
  var loads = [0, 0, 0]
  loads[fixed] = each(0, 1) * capacities[fixed]
  for eighths in 0..=8 {
    for quarters in 0..=4 {
      loads[other] = capacities[other] * eighths / 8
      loads[1] = capacities[1] * quarters / 4
      expect not can_deliver(loads, well_supplied_curlew)
    }
  }
}

test "it passes with both slack, and they would take 14 hours to strap" {
  expect can_deliver([600, 0, 910], well_supplied_curlew)
  expect Voyage(curlew).cargo.piles.map(pile => gang.price(:strap, pile)) == [5, 2, 9]
}

test "the Curlew's three-star load loses a star without its trimming, or without its strapping" {
  left_out = each(Work.trim, Work.strap)
  chores = curlew_work.filter(((_, work)) => work != left_out)
  expect stars_after(loaded(curlew_load).voyage, chores) == 2
}

type Steepness = Int where 25 <= it <= 65
type MiddleTenths = Int where 0 <= it <= 43

test "however the Curlew is poured, neither trimming nor strapping wins three stars alone" (
  angles: [Steepness; 5],
  middle: MiddleTenths,
  shoveled: Bool,
) {
  set_time_limit(240s)

  // This shares out the rest of her order, and a little over, so that she balances.
  near = (62 - middle * 60 / 100) / 2
  far = (155 - middle - 2 * near) / 2
  var voyage = Voyage(curlew)
  for i, (hold, tenths) in [(1, middle), (0, near), (2, far), (0, near), (2, far)] {
    if tenths > 0 {
      pour_into(edit voyage, hold, Aim { angle: angles[i], tenths })
    }

    run_out(edit voyage)
  }

  if shoveled { voyage.shovel_out(2) }
  expect stars_after(voyage, [(0, :trim), (1, :trim), (2, :trim)]) < 3
  for hold in 0..3 { expect stars_after(voyage, [(hold, :strap)]) < 3 }
}
