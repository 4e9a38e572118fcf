import test_tabs { css, wait }
import ../playing {
  dials, hours, load, load_marigold, open_game, pour, pour_all, results, sail, sail_short, shares,
  tally,
}
import ../rules/recordings {
  curlew_load, loose_load, puffin_load, short_load, sinking_load, slack_load, tight_load,
}
import ../rules/samples { pour_into, run_out }
import ../rules/spout { Aim }
import ../rules/survey
import ../rules/voyage { Voyage }

with test_tabs

test "a well loaded ship earns three stars" {
  tab = open_game()
  expect tab.texts(css(".terms")) == [
    "Deliver 1,200 measures",
    "Let at most 110 shift at sea",
    "At most 6 bursts and 100 spilled",
  ]
  load_marigold(tab)
  expect tab.texts(css(".met .standing")) == ["1,200 aboard", "3 bursts, 0 spilled"]
  tab.click("Declare her ready")
  wait(5s)
  expect tab.count(css(".report")) == 0 and tab.count(css(".stow-line")) == 3
  wait(20s)
  expect tab.is_visible("The cargo held")
    and tab.is_visible("She rolled 17°, and came through safely.")
  expect tab.texts(css(".earned .result")) == ["1,200 aboard", "98 shifted", "3 bursts, 0 spilled"]
  expect tab.texts(css(".shares dt")) == ["Hold 1", "Hold 2", "Hold 3"]
  expect shares(tab) == ["21", "35", "42"]

  tab.click("Load her again")
  expect tally(tab) == ["0", "0", "2,000"] and tab.is_focused("Pour 200")
}

test "the last ship has no Next ship, and loading her again resets all but Forces" {
  set_time_limit(120s)
  tab = open_game()
  load(tab, curlew_load)
  tab.click("Forces")
  sail(tab)
  expect results(tab)[2] == "205 shifted" and tab.count(css(".earned")) == 2
  expect tab.texts(css(".report button")) == ["Load her again"] and tab.is_focused("Load her again")
  tab.press("enter")
  expect tab.texts(css(".ship-name")) == ["Curlew"] and tally(tab) == ["0", "0", "2,200"]
  expect hours(tab) == "6 hours left" and dials(tab) == ["45°", "45%", "2.0 s"]
  expect tab.is_checked("Forces") and tab.count(css(".force")) == 2
}

test "spilling too much costs a star" {
  tab = open_game()
  pour(tab, 45, 100, 11)
  load_marigold(tab)
  sail(tab)
  expect tab.texts(css("li:not(.earned) .result")) == ["4 bursts, 110 spilled"]
}

test "an empty ship earns nothing, though nothing in it can shift" {
  tab = open_game()
  sail_short(tab)
  expect tab.is_visible("She sailed short") and tab.count(css(".earned")) == 0
  expect shares(tab) == ["0", "0", "0"]
}

test "starting over in the middle of a burst asks first, and leaves nothing behind" {
  tab = open_game()
  tab.click("Pour 200")
  wait(2500ms)
  tab.click("Start over")
  tab.click("Carry on")
  expect tab.is_visible("Pouring…")
  tab.click("Start over")
  tab.click("Give up")
  wait(10s)
  expect tally(tab) == ["0", "0", "2,000"]
  pour(tab, 45, 45, 10)
  expect tally(tab) == ["100", "0", "1,900"]
}

test "a ship that's sunk in the middle of a burst still has all its grain accounted for" {
  tab = open_game()
  load(tab, sinking_load)
  expect tab.is_visible("Sunk at the quay") and tab.count(css(".earned")) == 0
  expect shares(tab).is_empty()

  // All that left the silo is now spilled, whether the logbook has it as landing or as missing.
  tab.click("Logbook")
  logged = tab.texts(css(".logbook td:nth-child(n + 6)")).sum(text => text.to_int() else 0)
  expect 200 + 230 < logged < 200 + 230 + 600
  expect tally(tab) == ["0", logged.with_commas(), (2000 - logged).with_commas()]
}

test "a ship that sinks with straps on isn't said to have had her hatch open" {
  tab = open_game()
  load(tab, sinking_load.first(2))
  tab.click("Strap hold 3")
  pour_all(tab, sinking_load.bursts[2..])
  expect tab.texts(css(".report p"))
    == ["The harbor poured in at a hatch, which straps can't prevent. Load both sides in turn."]
  expect tally(tab)[0] == "0" and tab.count(css(".tarpaulin")) == 0
}

test "a ship that capsizes with her order aboard earns nothing, and spills it all" {
  tab = open_game()
  load(tab, tight_load.and_then(60, 51, 40))
  expect tally(tab) == ["1,111", "149", "740"]
  sail(tab)
  expect tab.is_visible("She capsized") and tab.count(css(".earned")) == 0
  expect tally(tab) == ["0", "1,260", "740"] and tab.is_visible("★ 0/21")
}

test "the shares show which hold cost the Puffin a star" {
  tab = open_game()
  load(tab, puffin_load)
  sail(tab)
  expect tab.is_visible("103 shifted") and shares(tab) == ["18", "65", "20"]
  expect tab.count(css(".earned")) == 2
}

test "a ship that capsizes has shares too" {
  tab = open_game()
  load(tab, slack_load)
  sail(tab)
  expect tab.is_visible("She capsized") and tab.is_visible("121 shifted")
  expect shares(tab) == ["8", "90", "23"]
}

const lesson = "The swell rolled her over. Grain runs furthest in a wide, slack hold. Strap it if there's time, or else keep it empty."

test "the Heron's briefing and her capsize both blame the wide hold" {
  tab = open_game()
  load(tab, loose_load)
  sail(tab)
  expect tab.texts(css(".report p")) == [lesson]
  expect tab.is_visible(
    "Narrow and top-heavy, so a long burst swings her hatches away. Loose grain in her wide hold can roll her over in the swell."
  )
}

test "a ship that sails short and capsizes gets the same lesson" {
  tab = open_game()
  load(tab, short_load)
  sail_short(tab)
  expect tab.texts(css(".report p")) == [lesson]
}

// What a text could blame a capsize on, and the words that it would use.
table Cause | words: Str {
  weight    | "lighter"
  draft     | "her mark"
  wide_hold | "wide"
}

// She earns three stars with 860 measures, and isn't down to her mark while it's 25 cm clear.
fn is_true_of(cause: Cause, heron: Voyage) -> Bool {
  wide_pile = heron.cargo.piles[1]
  match cause {
    :weight => heron.cargo.aboard() > 860
    :draft => survey.mark_height(heron.job.ship, heron.pose) < 0.25
    :wide_hold => wide_pile.measures() > 0 and not wide_pile.is_full()
  }
}

type NarrowTenths = Int where 5 <= it <= 15
type WideTenths = Int where 0 <= it <= 40

test "whatever load capsizes the Heron, it has the fault that she's said to have" (
  narrow: NarrowTenths,
  wide: WideTenths,
) {
  set_time_limit(240s)
  var voyage = Voyage(fleet.heron)
  for (hold, tenths) in [
    (0, narrow),
    (2, narrow),
    (2, narrow),
    (0, narrow),
    (0, narrow),
    (2, narrow),
    (1, wide),
  ] {
    if tenths > 0 { pour_into(edit voyage, hold, Aim { angle: 35, tenths }) }
    run_out(edit voyage)
  }

  // She's shoveled until the harbor master will pass her.
  for _ in 0..10 {
    if voyage.faults().is_empty() { break }
    voyage.shovel_out(if voyage.pose.lean < 0.0 { 0 } else { 2 })
    run_out(edit voyage)
  }

  at_quay = copy voyage
  _ = voyage.depart()
  run_out(edit voyage)
  if score.verdict(voyage) != :capsized { return }
  for text in [story(:capsized), voyage.job.briefing] {
    blamed = Cause.all.filter(cause => text.contains(cause.words))
    expect not blamed.is_empty() and blamed.all(cause => is_true_of(cause, at_quay))
  }
}
