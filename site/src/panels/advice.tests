import test_tabs { BrowserTab, css, wait }
import ../playing {
  hours, load, load_marigold, loads, open_game, pour, results, said, sail, sail_short, survey, work,
}
import ../rules/berth { Berth }
import ../rules/fleet
import ../rules/gang { Work }
import ../rules/recordings {
  deep_load, leaning_load, loose_load, short_load, slack_load, solutions, tender_load, tight_load,
}
import ../rules/samples { aimed_at, loaded, pour_from, pour_into, run_out, wait_until_still }
import ../rules/spout { Aim }

with test_tabs

test "the advice follows the loading" {
  tab = open_game()
  expect said(tab) == "She needs 1,200 measures. Drag in the sky to aim, then pour."
  pour(tab, 30, 15, 40)
  expect said(tab) == "400 in, 0 spilled. She leans left, and needs weight on the right."
  pour(tab, 30, 58, 40)
  expect said(tab) == "400 in, 0 spilled. 400 to go."
  pour(tab, 30, 36, 40)
  expect said(tab) == "400 in, 0 spilled. She's fit to sail."
  pour(tab, 30, 35, 29)
  pour(tab, 30, 54, 4)
  expect said(tab) == "40 in, 0 spilled. Her mark is under. Level her, or shovel some out."
}

test "the advice says when the order can no longer be filled" {
  tab = open_game()
  for _ in 0..2 { pour(tab, 45, 100, 40) }
  expect said(tab) == "0 in, 400 spilled. 1,200 to go."
  pour(tab, 45, 100, 1)
  expect said(tab).contains("too little left")
}

test "once the silo is empty, the advice for a lean is to shovel" {
  tab = open_game()
  load_marigold(tab)
  pour(tab, 30, 14, 20)
  pour(tab, 45, 100, 60)
  expect said(tab) == "0 in, 600 spilled. She leans left, so shovel some out on that side."
}

test "the advice for a lean doesn't send grain or a shovel to a strapped hold" {
  tab = open_game()
  load(tab, tight_load.first(1).and_then(30, 66, 3))
  expect said(tab) == "30 in, 0 spilled. She leans left, and needs weight on the right."
  work(tab, ["Strap hold 3"])
  expect said(tab) == "30 in, 0 spilled. She leans left, so shovel some out on that side."
  work(tab, ["Strap hold 1"])
  expect said(tab)
    == "30 in, 0 spilled. She leans left, so cut the straps on the right and pour there."
}

test "once the silo is empty, the advice for a strapped low side is to cut and shovel" {
  tab = open_game()
  load_marigold(tab)
  pour(tab, 30, 14, 20)
  pour(tab, 45, 100, 60)
  work(tab, ["Strap hold 1"])
  expect said(tab)
    == "0 in, 600 spilled. She leans left, so cut the straps on that side and shovel."
}

// The piles whose holds lie mostly to the left of the keel if `side` is -1, or to the right if
// it's 1.
fn piles_to(voyage: Voyage, side: F64) -> List<Pile> {
  var piles = List<Pile>()
  for i, hold in voyage.job.ship.holds {
    if (hold.left + hold.right()) * side > 0.01 { piles.push(voyage.cargo.piles[i]) }
  }

  piles
}

test "in any game, the advice for a lean can be followed" (number: u8, turns: [(u8, Bool); 7]) {
  set_time_limit(180s)
  var voyage = Voyage(fleet.jobs[number % fleet.jobs.size])
  for (hold, is_strapped) in turns {
    pour_into(edit voyage, hold % voyage.cargo.piles.size, Aim { angle: 35, tenths: 40 })
    if is_strapped { voyage.work_on(hold % voyage.cargo.piles.size, :strap) }
    run_out(edit voyage)
    if voyage.phase == :lost { break }
    text = advice(voyage, forecast.of(voyage))
    low = if voyage.pose.lean < 0.0 { -1.0 } else { 1.0 }
    can_load = voyage.can_pour()
      and piles_to(voyage, -low).any(pile => not pile.is_full() and not pile.is_strapped)
    can_lighten = piles_to(voyage, low).any(pile => pile.measures() > 0 and not pile.is_strapped)
    expect can_load or not text.contains("needs weight")
    expect (can_lighten and not can_load) or not text.contains("shovel some out on that side")
    if text.contains("cut the straps") {
      side = if text.contains("on that side") { low } else { -low }
      expect not can_load
        and not can_lighten
        and piles_to(voyage, side).any(pile => pile.is_strapped)
    }
  }
}

const warning = "The harbor master will pass her, but the swell would roll her over."

fn looks_alarming(tab: BrowserTab) -> Bool { tab.count(css(".advice.warning")) == 1 }
fn is_highlighted(tab: BrowserTab) -> Bool { tab.count(css("#declare.primary")) == 1 }

test "a ship that would capsize is warned of, and still sails with no question" {
  tab = open_game()
  load(tab, loose_load)
  expect loads(tab) == ["330", "300", "210"]
  expect said(tab) == "80 in, 0 spilled. {warning}"
  expect looks_alarming(tab) and not is_highlighted(tab)
  tab.click("Declare her ready")
  expect tab.is_visible("She has sailed") and not looks_alarming(tab)
  wait(25s)
  expect results(tab) == ["She capsized", "0 aboard", "340 shifted", "5 bursts, 840 spilled"]
  expect tab.count(css(".earned")) == 0
}

test "a Heron with her narrow holds full is fit to sail, and arrives" {
  tab = open_game()
  load(tab, tight_load)
  expect loads(tab) == ["430", "0", "430"] and said(tab) == "140 in, 0 spilled. She's fit to sail."
  expect is_highlighted(tab) and not looks_alarming(tab)
  sail(tab)
  expect results(tab) == ["The cargo held", "860 aboard", "4 shifted", "5 bursts, 0 spilled"]
  expect tab.count(css(".earned")) == 3
}

test "the advice doesn't give away that the cargo will shift" {
  set_time_limit(120s)
  tab = open_game()
  load(tab, tight_load)
  pour(tab, 30, 38, 6)
  expect loads(tab) == ["430", "60", "430"] and said(tab) == "60 in, 0 spilled. She's fit to sail."
  expect is_highlighted(tab) and not looks_alarming(tab)
  sail(tab)
  expect results(tab) == ["The cargo shifted", "920 aboard", "63 shifted", "6 bursts, 0 spilled"]
  expect tab.count(css(".earned")) == 2
}

test "the warning follows each shovelful, once she lies still" {
  set_time_limit(120s)
  tab = open_game()
  load(tab, slack_load.first(4).and_then(30, 17, 14).and_then(30, 38, 10))
  for left in ["100", "75", "50"] {
    expect loads(tab) == ["430", left, "400"] and said(tab) == "100 in, 0 spilled. {warning}"
    expect looks_alarming(tab) and not is_highlighted(tab)
    tab.click("Shovel out hold 2")
    expect said(tab) == "100 in, 0 spilled. She's settling…"
    expect not looks_alarming(tab) and not is_highlighted(tab)
    wait(10s)
  }

  expect said(tab) == "100 in, 0 spilled. She's fit to sail."
  expect is_highlighted(tab) and not looks_alarming(tab)
  sail(tab)
  expect results(tab) == ["The cargo shifted", "855 aboard", "50 shifted", "6 bursts, 75 spilled"]
  expect tab.count(css(".earned")) == 2
}

test "a ship that would be refused hears about her lean, and not the swell" {
  tab = open_game()
  load(tab, tight_load)
  pour(tab, 30, 38, 8)
  expect tab.texts(css(".fault dd")) == ["2.2° right"]
  expect said(tab) == "80 in, 0 spilled. She leans right, and needs weight on the left."
  expect not looks_alarming(tab) and not is_highlighted(tab)
  tab.click("Declare her ready")
  expect tab.texts(css(".refusal")) == ["Departure refused: she leans past the limit."]
}

test "a ship that's short of her order isn't warned, though she would capsize" {
  tab = open_game()
  load(tab, short_load)
  expect said(tab) == "70 in, 0 spilled. 50 to go."
  expect not looks_alarming(tab) and not is_highlighted(tab)
  sail_short(tab)
  expect tab.is_visible("She capsized") and tab.is_visible("5 bursts, 770 spilled")
}

test "a warning doesn't carry over to a fresh start" {
  tab = open_game()
  load(tab, loose_load)
  tab.click("Start over")
  tab.click("Give up")
  expect said(tab).starts_with("She needs 820") and not looks_alarming(tab)
}

const loss_warning = "She's fit to sail, but trimming would lose her."
const refusal_warning = "She's fit to sail, but trimming would get her refused."

test "a fit ship that trimming would capsize is warned of, and either button still sends her" {
  set_time_limit(180s)
  is_trimmed = each(false, true)
  tab = open_game()
  load(tab, tender_load)
  expect said(tab) == "22 in, 8 spilled. {loss_warning}"
  expect looks_alarming(tab) and is_highlighted(tab)
  tab.click(if is_trimmed { "Trim and sail 2 h" } else { "Declare her ready" })
  wait(30s)
  if is_trimmed {
    expect results(tab)[0] == "She capsized"
  } else {
    expect results(tab)[1] == "942 aboard" and tab.count(css(".earned")) == 1
  }
}

test "a fit ship that trimming would leave leaning is warned of, and her hours stay spent" {
  set_time_limit(120s)
  tab = open_game()
  load(tab, leaning_load)
  expect survey(tab)[0] == "2.8° left" and said(tab) == "297 in, 73 spilled. {refusal_warning}"
  expect looks_alarming(tab) and is_highlighted(tab)
  work(tab, ["Trim and sail 2 h"])
  expect tab.texts(css(".refusal")) == ["Departure refused: she leans past the limit."]
  expect survey(tab)[0] == "3.1° left" and hours(tab) == "4 hours left" and not looks_alarming(tab)
}

test "so is one whose mark trimming would put under" {
  set_time_limit(120s)
  tab = open_game()
  load(tab, deep_load)
  expect said(tab).ends_with(refusal_warning)
  work(tab, ["Trim and sail 3 h"])
  expect tab.texts(css(".refusal")) == ["Departure refused: her load mark is underwater."]
  expect hours(tab) == "3 hours left"
}

// The player may fiddle with the spout, and let time pass, before pressing either button.
fn expect_true_advice(take berth: Berth, idle_aim: Aim) {
  text = advice(berth.voyage, berth.forecast)
  has_order = berth.voyage.cargo.aboard() >= berth.voyage.job.goals.order
  berth.set_aim(idle_aim)
  berth.advance()
  expect advice(berth.voyage, berth.forecast) == text

  var trimmed = copy berth
  trimmed.trim_and_sail()
  can_trim = trimmed.is_casting_off
  wait_until_still(edit trimmed)

  berth.declare_ready()
  if has_order { wait_until_still(edit berth) }
  is_fit = has_order and berth.voyage.phase == :arrived
  expect text.ends_with("She's fit to sail.")
    == (is_fit and (not can_trim or trimmed.voyage.phase == :arrived))
  expect text.ends_with(loss_warning) == (is_fit and trimmed.voyage.phase == :lost)
  expect text.ends_with(refusal_warning) == (is_fit and trimmed.is_refused)
  expect text.ends_with(warning) == (has_order and berth.voyage.phase == :lost)
}

type TopUp = Int where 1 <= it <= 15

// A player who doesn't wait shovels while she's still rocking.
data Turn {
  hold: u8,
  tenths: TopUp,
  shoveled_hold: u8?,
  work: (u8, Work)?,
  is_hurried: Bool,
  idle_aim: Aim,
}

fn expect_true_advice_throughout(take berth: Berth, turns: [Turn]) {
  holds = berth.voyage.cargo.piles.size
  for turn in turns {
    pour_from(edit berth, aimed_at(berth.voyage, turn.hold % holds, Aim {
      angle: 35,
      tenths: turn.tenths,
    }))

    if not turn.is_hurried {
      wait_until_still(edit berth)
      expect_true_advice(berth, turn.idle_aim)
    }

    if turn.shoveled_hold is some(hold) {
      berth.shovel_out(hold % holds)
      wait_until_still(edit berth)
      expect_true_advice(berth, turn.idle_aim)
    }

    if turn.work is some((hold, chosen)) {
      berth.work_on(hold % holds, chosen)
      wait_until_still(edit berth)
      expect_true_advice(berth, turn.idle_aim)
    }
  }
}

// Few loads that are drawn from nothing would pass the harbor master, so these begin with one that
// does. Half are the Heron's, which is the nearest to capsizing.
test "in any game, a ship that's called fit arrives, and one that's warned of capsizes" (
  ship: u8,
  is_heron: Bool,
  turns: [Turn; 3],
) {
  set_time_limit(240s)
  start = if is_heron { tight_load } else { solutions[ship % solutions.size] }
  expect_true_advice_throughout(loaded(start), turns)
}

type Dribble = Int where 1 <= it <= 2

// Trimming seldom harms those loads. These begin where a few measures decide whether it does.
test "near a limit, the advice says just what each button would do" (
  start: u8,
  turns: [(Turn, Dribble); 2],
) {
  set_time_limit(240s)
  berth = match start % 3 {
    0 => loaded(tender_load)
    1 => loaded(leaning_load)
    else => loaded(deep_load)
  }

  expect_true_advice_throughout(berth, turns.map(((turn, tenths)) => Turn { ..turn, tenths }))
}
