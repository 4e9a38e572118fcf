import ./gang { Work }
import ./recordings { curlew_work, solutions }
import ./samples { burst, loaded, run_out }
import ./score
import ./spout { Aim }
import ./voyage { Voyage }

pub fn stars_after(take voyage: Voyage, chores: [(Size, Work)]) -> Int {
  for (hold, work) in chores {
    voyage.work_on(hold, work)
    run_out(edit voyage)
  }

  _ = voyage.depart()
  run_out(edit voyage)
  score.stars(voyage)
}

test "every ship can be loaded for three stars" {
  solution = solutions[each(0..solutions.size)]
  chores: List<(Size, Work)> = if solution.job == curlew { curlew_work } else { [] }
  expect stars_after(loaded(solution).voyage, chores) == 3
}

type Move = pour(Aim) | shovel(u8) | work(u8, Work) | depart

// `run_out` panics if the ship never comes to rest, which would leave the player stuck.
test "whatever is done to a ship, it comes to rest" (number: u8, moves: [Move; 5]) {
  set_time_limit(120s)
  var voyage = Voyage(jobs[number % jobs.size])
  for move in moves {
    match move {
      :pour(aim) => burst(edit voyage, aim)
      :shovel(hold) => voyage.shovel_out(hold % voyage.cargo.piles.size)
      :work(hold, work) => voyage.work_on(hold % voyage.cargo.piles.size, work)
      :depart => _ = voyage.depart()
    }

    run_out(edit voyage)
  }
}

// Stars are saved under a ship's name, so a new name would lose them.
expect jobs.map(job => job.name)
  == ["Marigold", "Puffin", "Crooked Meg", "Kittiwake", "Heron", "Empress", "Curlew"]
