// Plays drawn games with no page, and tries the advice and its forecast against what then happens.
import ../rules/berth { Berth }
import ../rules/fleet
import ../rules/gang { Work }
import ../rules/pile { Pile }
import ../rules/recordings { deep_load, leaning_load, solutions, tender_load, tight_load }
import ../rules/samples { aimed_at, loaded, pour_from, wait_until_still }
import ../rules/spout { Aim }
import ../rules/voyage { Voyage }
import ./advice { advice, capsize_warning, loss_warning, refusal_warning }

// The piles whose holds lie mostly to the left of the keel if `side` is -1, or to the right if
// it's 1.
fn piles_to(voyage: Voyage, side: F64) -> List<Pile> {
  var piles = List<Pile>()
  for i, hold in voyage.job.ship.holds {
    if (hold.left + hold.right()) * side > 0.01 { piles.push(voyage.cargo.piles[i]) }
  }

  piles
}

test "in any game, the advice for a lean can be followed" (number: u8, turns: [(u8, Bool); 7]) {
  set_time_limit(180s)
  var berth = Berth(fleet.jobs[number % fleet.jobs.size])
  holds = berth.voyage.cargo.piles.size
  for (hold, is_strapped) in turns {
    aim = aimed_at(berth.voyage, hold % holds, Aim { angle: 35, tenths: 40 })
    pour_from(edit berth, aim)
    if is_strapped { berth.work_on(hold % holds, :strap) }
    wait_until_still(edit berth)
    voyage = berth.voyage
    if voyage.phase == :lost { break }
    text = advice(voyage, berth.status).words
    low = if voyage.pose.lean < 0.0 { -1.0 } else { 1.0 }
    can_load = voyage.can_pour()
      and piles_to(voyage, -low).any(pile => not pile.is_full() and not pile.is_strapped)
    can_lighten = piles_to(voyage, low).any(pile => pile.measures() > 0 and not pile.is_strapped)
    expect can_load or not text.contains("needs weight")
    expect (can_lighten and not can_load) or not text.contains("shovel some out on that side")
    if text.contains("cut the straps") {
      side = if text.contains("on that side") { low } else { -low }
      expect not can_load
        and not can_lighten
        and piles_to(voyage, side).any(pile => pile.is_strapped)
    }
  }
}

// The player may fiddle with the spout, and let time pass, before pressing either button.
fn expect_true_advice(take berth: Berth, idle_aim: Aim) {
  text = advice(berth.voyage, berth.status).words
  has_order = berth.voyage.cargo.aboard() >= berth.voyage.job.goals.order
  berth.set_aim(idle_aim)
  berth.advance()
  expect advice(berth.voyage, berth.status).words == text

  var trimmed = copy berth
  trimmed.trim_and_sail()
  can_trim = trimmed.is_casting_off()
  wait_until_still(edit trimmed)

  berth.declare_ready()
  if has_order { wait_until_still(edit berth) }
  is_fit = has_order and berth.voyage.phase == :arrived
  expect text.ends_with("She's fit to sail.")
    == (is_fit and (not can_trim or trimmed.voyage.phase == :arrived))
  expect text.ends_with(loss_warning) == (is_fit and trimmed.voyage.phase == :lost)
  expect text.ends_with(refusal_warning) == (is_fit and trimmed.is_refused())
  expect text.ends_with(capsize_warning) == (has_order and berth.voyage.phase == :lost)
}

type TopUp = Int where 1 <= it <= 15

// A player who doesn't wait shovels while she's still rocking.
data Turn {
  hold: u8,
  tenths: TopUp,
  shoveled_hold: u8?,
  work: (u8, Work)?,
  is_hurried: Bool,
  idle_aim: Aim,
}

fn expect_true_advice_throughout(take berth: Berth, turns: [Turn]) {
  holds = berth.voyage.cargo.piles.size
  for turn in turns {
    pour_from(edit berth, aimed_at(berth.voyage, turn.hold % holds, Aim {
      angle: 35,
      tenths: turn.tenths,
    }))

    if not turn.is_hurried {
      wait_until_still(edit berth)
      expect_true_advice(berth, turn.idle_aim)
    }

    if turn.shoveled_hold is some(hold) {
      berth.shovel_out(hold % holds)
      wait_until_still(edit berth)
      expect_true_advice(berth, turn.idle_aim)
    }

    if turn.work is some((hold, chosen)) {
      berth.work_on(hold % holds, chosen)
      wait_until_still(edit berth)
      expect_true_advice(berth, turn.idle_aim)
    }
  }
}

// Few loads that are drawn from nothing would pass the harbor master, so these begin with one that
// does. Half are the Heron's, which is the nearest to capsizing.
test "in any game, a ship that's called fit arrives, and one that's warned of capsizes" (
  ship: u8,
  is_heron: Bool,
  turns: [Turn; 3],
) {
  set_time_limit(240s)
  start = if is_heron { tight_load } else { solutions[ship % solutions.size] }
  expect_true_advice_throughout(loaded(start), turns)
}

type Dribble = Int where 1 <= it <= 2

// Trimming seldom harms those loads. These begin where a few measures decide whether it does.
test "near a limit, the advice says just what each button would do" (
  start: u8,
  turns: [(Turn, Dribble); 2],
) {
  set_time_limit(240s)
  berth = match start % 3 {
    0 => loaded(tender_load)
    1 => loaded(leaning_load)
    else => loaded(deep_load)
  }

  expect_true_advice_throughout(berth, turns.map(((turn, tenths)) => Turn { ..turn, tenths }))
}
