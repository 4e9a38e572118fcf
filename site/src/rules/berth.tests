import ./fleet
import ./recordings { loose_load, puffin_load, solutions }
import ./samples { aimed_at, loaded, pour_from, wait_until_still }

test "shoveling an empty hold leaves a refusal standing" {
  // The Crooked Meg leans past her limit when she's empty.
  var berth = Berth(fleet.crooked_meg)
  berth.declare_ready()
  berth.shovel_out(0)
  expect berth.is_refused() and berth.voyage.phase == :moored
}

test "work that can't be done leaves a refusal standing" (work: Work) {
  var berth = Berth(fleet.crooked_meg)
  berth.declare_ready()
  berth.work_on(0, work)
  expect berth.is_refused() and berth.voyage.phase == :moored
}

// The holds are numbered from 1, as the page shows them.
fn trimmed(berth: Berth) -> List<Int> {
  berth.voyage.gang.chores.filter(chore => chore.work == :trim).map(chore => chore.hold + 1)
}

test "the widest hold is trimmed first, then the lower number, until the hours run out" {
  (straps, order): (List<Size>, List<Int>) = each(([], [2, 1, 3]), ([0], [2, 3]), ([1], [1]))
  var berth = loaded(puffin_load)
  for hold in straps { berth.work_on(hold, :strap) }
  wait_until_still(edit berth)
  expect berth.price_to_trim_and_sail() == order.size
  berth.trim_and_sail()
  expect trimmed(berth) == order and berth.is_casting_off()
}

test "with heaps but no hours, there's no trimming and no sailing" {
  var berth = loaded(puffin_load)
  berth.work_on(1, :strap)
  berth.work_on(0, :trim)
  wait_until_still(edit berth)
  before = copy berth
  berth.trim_and_sail()
  expect berth.forecast() == :arrives(none) and not berth.voyage.cargo.piles[2].is_level()
  expect berth.price_to_trim_and_sail() is none and berth == before
}

test "a ship that her trims leave leaning is refused, and doesn't sail once she's put right" {
  var berth = loaded(loose_load)
  berth.trim_and_sail()
  wait_until_still(edit berth)
  expect berth.is_refused() and berth.voyage.faults() == [:leans_too_far]

  aim = aimed_at(berth.voyage, 2, Aim { angle: 30, tenths: 9 })
  pour_from(edit berth, aim)
  wait_until_still(edit berth)
  expect berth.voyage.phase == :moored and berth.forecast() is not none
}

// A plain account of the button, in terms of the moves that a player could make by hand.
data ByHand { voyage: Voyage, is_waiting_to_sail: Bool = false }

// Returns the hours that it took.
fn ByHand.trim_and_sail(edit self) -> Int {
  if @voyage.phase != :moored or not @voyage.faults().is_empty() { return 0 }
  if @voyage.cargo.aboard() < @voyage.job.goals.order { return 0 }
  (hours, holds) = (@voyage.gang.hours_left, @voyage.job.ship.holds)
  for width in reverse 1..=20 {
    for number, hold in holds {
      if hold.columns == width { @voyage.work_on(number, :trim) }
    }
  }

  @is_waiting_to_sail = @voyage.gang.hours_left < hours
  hours - @voyage.gang.hours_left
}

fn ByHand.advance(edit self) {
  @voyage.advance()
  if @is_waiting_to_sail and @voyage.phase == :moored {
    _ = @voyage.depart()
    @is_waiting_to_sail = false
  }
}

type Move = trim_and_sail | declare | aim(Aim) | pour | shovel(u8) | work(u8, Work)

fn make_move(edit berth: Berth, edit model: ByHand, move: Move) {
  before = copy model.voyage
  holds = before.cargo.piles.size
  match move {
    :trim_and_sail => {
      expect (berth.price_to_trim_and_sail() else 0) == model.trim_and_sail()
      berth.trim_and_sail()
    }
    :declare => {
      berth.declare_ready()
      _ = model.voyage.depart()
    }
    :aim(aim) => {
      berth.set_aim(aim)
      model.voyage.set_aim(aim)
    }
    :pour => {
      berth.pour()
      model.voyage.pour()
    }
    :shovel(hold) => {
      berth.shovel_out(hold % holds)
      model.voyage.shovel_out(hold % holds)
    }
    :work(hold, work) => {
      berth.work_on(hold % holds, work)
      model.voyage.work_on(hold % holds, work)
    }
  }

  if move is :pour | :shovel(_) | :work(_, _) and model.voyage != before {
    model.is_waiting_to_sail = false
  }
}

// Each move is followed by a pause, in ticks.
test "in any game, the button does what a player could do by hand" (
  number: u8,
  earlier: Move?,
  later: [(Move, u8); 3],
) {
  set_time_limit(180s)
  var berth = loaded(solutions[number % solutions.size])
  var model = ByHand { voyage: berth.voyage }
  moves: List<(Move, Int)> = [(earlier else :aim(Aim {}), 2000), (:trim_and_sail, 0)]
    + later.map(((move, pause)) => (move, Int(pause)))
    + [(:aim(Aim {}), 2000)]
  for (move, pause) in moves {
    make_move(edit berth, edit model, move)
    for _ in 0..pause {
      berth.advance()
      model.advance()
    }

    expect berth.voyage == model.voyage
  }
}
