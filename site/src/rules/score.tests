import ./job { Goals, Job }
import ./samples { box_job, burst, run_out }
import ./spout { Aim }

// Stows 100 measures and spills 10, in two bursts, and then sails.
fn played(goals: Goals) -> Voyage {
  var voyage = Voyage(Job { ..box_job, goals })
  burst(edit voyage, Aim { angle: 45, force: 47, tenths: 10 })
  burst(edit voyage, Aim { angle: 45, force: 100, tenths: 1 })
  expect voyage.depart()
  expect stars(voyage) == 0 and verdict(voyage) is none
  run_out(edit voyage)
  voyage
}

fn outcome(goals: Goals) -> (Int, Verdict?) { (stars(played(goals)), verdict(played(goals))) }

test "each goal is met at its limit, and missed just past it" {
  shifted = played(box_job.goals).crossing?.shifted else panic("it never sailed")
  exact = Goals { order: 100, shifted, bursts: 2, spilled: 10 }
  expect outcome(exact) == (3, some(:held))
  expect outcome(Goals { ..exact, shifted: shifted - 1 }) == (2, some(:shifted))
  expect outcome(Goals { ..exact, bursts: 1 }) == (2, some(:held))
  expect outcome(Goals { ..exact, spilled: 9 }) == (2, some(:held))
  expect outcome(Goals { ..exact, order: 101 }) == (0, some(:short))
}
