// Plays the button that trims her and sails, from the press to the result.
import test_tabs { BrowserTab, css, wait }
import ./playing {
  aim, expect_no_effect, hours, load, load_marigold, loads, logbook, open_game, pour, pour_all,
  press_dimmed, results, said, shares, survey, tally, work,
}
import ./rules/recordings { curlew_load, loose_load, puffin_load, slack_load, usual_load }

with test_tabs

fn trims(holds: [Int]) -> List<Text> { holds.map(hold => "Trimmed hold {hold}") }

fn expect_result(tab: BrowserTab, hours_left: Str, shifted: F64, stars: Int) {
  wait(30s)
  expect hours(tab) == hours_left and tab.count(css(".earned")) == stars
  expect playing.shifted(tab).is_near(shifted, 5.0)
}

fn expect_at_the_quay(tab: BrowserTab) {
  wait(1m)
  expect not tab.is_disabled("Declare her ready") and not tab.is_visible("Casting off…")
}

fn open_curlew() -> BrowserTab {
  tab = open_game()
  load(tab, curlew_load)
  tab
}

test "one press, of the button or its key, trims the Marigold and sails her" {
  set_time_limit(120s)
  uses_key = each(false, true)
  tab = open_game()
  load_marigold(tab)
  expect not tab.is_disabled("Trim and sail 3 h")
  if uses_key { tab.press("t") } else { tab.click("Trim and sail 3 h") }
  expect tab.is_disabled("Casting off…") and hours(tab) == "3 hours left"
  expect tally(tab) == ["1,200", "0", "800"] and loads(tab) == ["400", "400", "400"]
  expect_result(tab, "3 hours left", shifted: 48.0, stars: 3)
  expect tally(tab)[0] == "1,200" and tab.has_text(css("#fleet"), "★ 3/21")
  expect logbook(tab) == ["1", "2", "3"] + trims([1, 2, 3])
}

test "declaring the Marigold ready still trims nothing" {
  tab = open_game()
  load_marigold(tab)
  tab.click("Declare her ready")
  wait(30s)
  expect hours(tab) == "6 hours left" and results(tab)[2] == "98 shifted"
}

test "the Curlew's widest hold is trimmed first, and her empty one is left" {
  set_time_limit(120s)
  tab = open_curlew()
  expect loads(tab)[1] == "0"
  tab.click("Trim and sail 2 h")
  expect_result(tab, "4 hours left", shifted: 69.0, stars: 2)
  expect logbook(tab)[4..] == trims([3, 1])
}

test "a strapped hold is left as it is" {
  set_time_limit(120s)
  tab = open_curlew()
  work(tab, ["Strap hold 1"])
  tab.click("Trim and sail 1 h")
  expect_result(tab, "0 hours left", shifted: 52.0, stars: 3)
  expect logbook(tab)[4..] == ["Strapped hold 1", "Trimmed hold 3"]
}

test "the last hour goes to the wider of two heaps" {
  set_time_limit(120s)
  tab = open_game()
  load(tab, curlew_load.first(1))
  work(tab, ["Strap hold 1", "Cut straps on hold 1"])
  pour_all(tab, curlew_load.bursts[1..])
  expect hours(tab) == "1 hour left"
  expect not tab.is_disabled("Trim hold 1") and not tab.is_disabled("Trim hold 3")
  tab.click("Trim and sail 1 h")
  expect_result(tab, "0 hours left", shifted: 108.0, stars: 2)
  expect logbook(tab)[6..] == trims([3])
}

test "of two holds that are equally wide, the last hour goes to the lower number" {
  set_time_limit(120s)
  tab = open_game()
  load(tab, puffin_load)
  work(tab, ["Strap hold 2"])
  tab.click("Trim and sail 1 h")
  expect_result(tab, "0 hours left", shifted: 28.0, stars: 3)
  expect logbook(tab)[6..] == trims([1])
}

test "a warning of a capsize doesn't stop her" {
  set_time_limit(120s)
  tab = open_game()
  load(tab, slack_load)
  expect said(tab).ends_with("would roll her over.")
  tab.click("Trim and sail 3 h")
  expect_result(tab, "3 hours left", shifted: 95.0, stars: 0)
  expect tab.is_visible("She capsized") and logbook(tab)[6..] == trims([2, 1, 3])
}

test "if the trims leave her leaning, she's refused" {
  tab = open_game()
  load(tab, loose_load)
  tab.click("Trim and sail 3 h")
  expect_at_the_quay(tab)
  expect tab.texts(css(".refusal")) == ["Departure refused: she leans past the limit."]
  expect survey(tab)[0] == "5.9° left" and hours(tab) == "3 hours left"
}

test "a shovelful calls the sailing off, and the trims stay done" {
  set_time_limit(120s)
  tab = open_curlew()
  tab.click("Trim and sail 2 h")
  wait(500ms)
  expect tab.is_visible("Casting off…") and said(tab).ends_with("She's casting off…")
  tab.click("Shovel out hold 3")
  expect not tab.is_visible("Casting off…") and said(tab).ends_with("She's settling…")
  expect_at_the_quay(tab)
  expect tally(tab)[..2] == ["1,495", "25"] and hours(tab) == "4 hours left"
  expect logbook(tab)[4..] == trims([3, 1])
}

// The first two leave her fit to sail, so nothing else would keep her at the quay.
test "so does a burst, work or a new load" {
  buttons: List<Text> = each(["Pour 10"], ["Cut straps on hold 2"], ["Start over", "Give up"])
  tab = open_game()
  load_marigold(tab)
  work(tab, ["Strap hold 2"])
  aim(tab, 30, 36, 1)
  tab.click("Trim and sail 2 h")
  for button in buttons { tab.click(button) }
  expect_at_the_quay(tab)
}

test "a T that's held down doesn't bring back a sailing that was called off" {
  tab = open_game()
  load_marigold(tab)
  aim(tab, 30, 36, 10)
  tab.key_down("t")
  tab.click("Pour 100")
  wait(20s)
  tab.key_repeat("t")
  expect_at_the_quay(tab)
  expect not tab.is_disabled("Trim and sail 1 h")
}

test "aiming doesn't call it off, and nor does a press that does nothing" {
  tab = open_curlew()
  tab.click("Trim and sail 2 h")
  tab.type("Angle", "50")
  for button in ["Shovel out hold 2", "Trim hold 1", "Casting off…", "Wait for her to settle"] {
    press_dimmed(tab, button)
  }

  for button in ["Start over", "Carry on"] { tab.click(button) }
  expect tab.value("Angle") == "50" and tab.is_visible("Casting off…")
  expect_result(tab, "4 hours left", shifted: 69.0, stars: 2)
}

test "she sails behind the question of giving up, and carrying on shows her result" {
  set_time_limit(120s)
  tab = open_game()
  load_marigold(tab)
  tab.press("t")
  tab.click("Start over")
  wait(40s)
  expect tab.is_visible("Give up on this load?") and tab.texts(css(".total")) == ["★ 3/21"]
  tab.click("Carry on")
  expect results(tab) == ["The cargo held", "1,200 aboard", "48 shifted", "3 bursts, 0 spilled"]
  expect shares(tab) == ["16", "16", "16"]
}

fn expect_dimmed(tab: BrowserTab) { expect_no_effect(tab, "Trim and sail", keys: ["enter", "t"]) }

test "it's dimmed until her order is aboard, and once there's nothing to trim" {
  tab = open_game()
  expect_dimmed(tab)
  pour_all(tab, usual_load.bursts[..2])
  expect_dimmed(tab)
  aim(tab, 30, 36, 40)
  tab.click("Pour 400")
  wait(1s)
  expect_dimmed(tab)
  wait(20s)
  tab.click("Trim hold 1")
  expect_dimmed(tab)
  work(tab, ["Trim hold 2", "Trim hold 3"])
  expect_dimmed(tab)
  expect_at_the_quay(tab)
}

test "it's dimmed at sea and after the result, though she has heaps and hours" {
  tab = open_game()
  load_marigold(tab)
  tab.click("Declare her ready")
  for pause in [2s, 25s] {
    wait(pause)
    expect_dimmed(tab)
  }

  expect tab.count(css(".report")) == 1
}

test "it's dimmed while she has a fault" {
  tab = open_game()
  load_marigold(tab)
  pour(tab, 30, 14, 20)
  expect tab.count(css(".fault")) > 0
  expect_dimmed(tab)
}
