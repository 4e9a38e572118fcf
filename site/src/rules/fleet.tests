import ./samples { burst, run_out }
import ./score
import ./spout { Aim, Angle, Force, Tenths }
import ./voyage { Voyage }

const solutions: List<List<(Angle, Force, Tenths)>> = [
  [(30, 15, 40), (30, 58, 40), (30, 36, 40)],
  [(40, 20, 34), (35, 63, 34), (30, 63, 34), (45, 23, 34)],
  [(30, 41, 45), (30, 65, 31), (30, 40, 45), (30, 61, 30)],
  [(30, 26, 45), (65, 64, 45), (30, 29, 45), (40, 49, 45)],
  [(30, 14, 14), (30, 66, 21), (30, 15, 15), (30, 64, 22), (30, 17, 14)],
  [(30, 47, 47), (45, 72, 33), (50, 1, 59), (30, 80, 34), (30, 36, 48)],
]

test "every ship can be loaded for three stars" {
  number = each(0..jobs.size)
  var voyage = Voyage(jobs[number])
  for (angle, force, tenths) in solutions[number] {
    burst(edit voyage, Aim { angle, force, tenths })
  }

  expect voyage.depart()
  run_out(edit voyage)
  expect score.stars(voyage) == 3
}

type Move = pour(Aim) | shovel(u8) | depart

// `run_out` panics if the ship never comes to rest, which would leave the player stuck.
test "whatever is done to a ship, it comes to rest" (number: u8, moves: [Move; 5]) {
  set_time_limit(120s)
  var voyage = Voyage(jobs[number % jobs.size])
  for move in moves {
    match move {
      :pour(aim) => burst(edit voyage, aim)
      :shovel(hold) => voyage.shovel_out(hold % voyage.cargo.piles.size)
      :depart => _ = voyage.depart()
    }

    run_out(edit voyage)
  }
}

// Stars are saved under a ship's name, so a new name would lose them.
expect jobs.map(job => job.name)
  == ["Marigold", "Puffin", "Crooked Meg", "Kittiwake", "Heron", "Empress"]
