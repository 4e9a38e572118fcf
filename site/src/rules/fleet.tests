import ./gang { Work }
import ./recordings { curlew_load, curlew_work, solutions }
import ./samples { burst, loaded, pour_into, run_out }
import ./score
import ./spout { Aim }
import ./voyage { Voyage }

fn stars_after(take voyage: Voyage, chores: [(Size, Work)]) -> Int {
  for (hold, work) in chores {
    voyage.work_on(hold, work)
    run_out(edit voyage)
  }

  _ = voyage.depart()
  run_out(edit voyage)
  score.stars(voyage)
}

test "every ship can be loaded for three stars" {
  solution = solutions[each(0..solutions.size)]
  chores: List<(Size, Work)> = if solution.job == curlew { curlew_work } else { [] }
  expect stars_after(loaded(solution).voyage, chores) == 3
}

test "the Curlew's three-star load loses a star without its trimming, or without its strapping" {
  left_out = each(Work.trim, Work.strap)
  chores = curlew_work.filter(((_, work)) => work != left_out)
  expect stars_after(loaded(curlew_load).voyage, chores) == 2
}

type Steepness = Int where 25 <= it <= 65
type MiddleTenths = Int where 0 <= it <= 43

test "however the Curlew is poured, neither trimming nor strapping wins three stars alone" (
  angles: [Steepness; 5],
  middle: MiddleTenths,
  shoveled: Bool,
) {
  set_time_limit(240s)

  // This shares out the rest of her order, and a little over, so that she balances.
  near = (62 - middle * 60 / 100) / 2
  far = (155 - middle - 2 * near) / 2
  var voyage = Voyage(curlew)
  for i, (hold, tenths) in [(1, middle), (0, near), (2, far), (0, near), (2, far)] {
    if tenths > 0 {
      pour_into(edit voyage, hold, Aim { angle: angles[i], tenths })
    }

    run_out(edit voyage)
  }

  if shoveled { voyage.shovel_out(2) }
  expect stars_after(voyage, [(0, :trim), (1, :trim), (2, :trim)]) < 3
  for hold in 0..3 { expect stars_after(voyage, [(hold, :strap)]) < 3 }
}

type Move = pour(Aim) | shovel(u8) | work(u8, Work) | depart

// `run_out` panics if the ship never comes to rest, which would leave the player stuck.
test "whatever is done to a ship, it comes to rest" (number: u8, moves: [Move; 5]) {
  set_time_limit(120s)
  var voyage = Voyage(jobs[number % jobs.size])
  for move in moves {
    match move {
      :pour(aim) => burst(edit voyage, aim)
      :shovel(hold) => voyage.shovel_out(hold % voyage.cargo.piles.size)
      :work(hold, work) => voyage.work_on(hold % voyage.cargo.piles.size, work)
      :depart => _ = voyage.depart()
    }

    run_out(edit voyage)
  }
}

// Stars are saved under a ship's name, so a new name would lose them.
expect jobs.map(job => job.name)
  == ["Marigold", "Puffin", "Crooked Meg", "Kittiwake", "Heron", "Empress", "Curlew"]
