import test_tabs { BrowserTab, css, wait }
import ../playing {
  aim, expect_no_effect, hours, load, load_marigold, loads, number_in, numbers, open_game, pour,
  results, said, sail, shares, shifted, survey, tally, work,
}
import ../rules/recordings { loose_load, puffin_load, slack_load, tight_load }

with test_tabs

// Measures the heap that's drawn in a hold. One measure covers 15 by 1.5 of the picture's units.
fn drawn_measures(tab: BrowserTab, hold: Int) -> F64 {
  var area = 0.0
  for part in 1..=2 {
    xy = numbers(tab, ".heap:nth-child({hold}) path:nth-child({part})", "d")
    for i in 0..xy.size by 2 {
      area += (xy[i] * xy[(i + 3) % xy.size] - xy[(i + 2) % xy.size] * xy[i + 1]) / 2.0
    }
  }

  area / 22.5
}

test "each hold shows what it has, in figures and in the picture" {
  tab = open_game()
  expect tab.is_disabled("Shovel out hold 1")
  pour(tab, 30, 41, 36)
  pour(tab, 30, 38, 36)
  pour(tab, 30, 15, 10)

  // A hold has 8 columns of 76 measures, and 6 of them have 16 more inside the hatch.
  expect loads(tab) == ["100", "704", "0"]
  expect tab.texts(css(".room")) == ["Room for 604", "Full", "Room for 704"]
  expect tab.texts(css(".aimed .stowed")) == ["100"]
  expect numbers(tab, ".aimed .gauge div", "style") == [14.0]
  expect tally(tab) == ["804", "16", "1,180"]
  for i, measures in [100.0, 704.0, 0.0] {
    expect drawn_measures(tab, i + 1).is_near(measures, 0.5)
  }

  tab.type("Force", "38")
  expect tab.is_visible("Hold 2 is full")
  tab.click("Shovel out hold 2")
  expect loads(tab) == ["100", "679", "0"]
}

// What each hold's two buttons say under their names.
fn reasons(tab: BrowserTab) -> List<Text> { tab.texts(css(".why")) }

test "trimming the Marigold levels her, and halves what shifts" {
  tab = open_game()
  load_marigold(tab)
  expect hours(tab) == "6 hours left"
  work(tab, ["Trim hold 1", "Trim hold 2", "Trim hold 3"])
  expect hours(tab) == "3 hours left" and tab.count(css(".pips .spent")) == 3
  expect loads(tab) == ["400", "400", "400"] and survey(tab)[0] == "Level"
  expect reasons(tab)[..2] == ["It's level", "No time"]
  expect_no_effect(tab, "Trim hold 1")
  sail(tab)
  expect shifted(tab).is_near(48.0, 5.0)
}

test "a strapped hold takes no grain and gives none, until its straps are cut" {
  tab = open_game()
  load_marigold(tab)
  work(tab, ["Strap hold 2"])
  expect hours(tab) == "2 hours left" and tab.is_visible("Aimed at hold 2, which is strapped")
  expect reasons(tab)[2..4] == ["Strapped", "Free"] and tab.is_focused("Cut straps on hold 2")
  for button in ["Shovel out hold 2", "Trim hold 2"] { expect_no_effect(tab, button) }
  pour(tab, 30, 36, 10)
  expect said(tab).starts_with("0 in, 100 spilled.")

  work(tab, ["Cut straps on hold 2"])
  expect hours(tab) == "2 hours left" and reasons(tab)[3] == "No time"
  expect_no_effect(tab, "Strap hold 2")
  pour(tab, 30, 36, 5)
  expect loads(tab) == ["400", "450", "400"] and tally(tab) == ["1,250", "100", "650"]

  tab.click("Start over")
  tab.click("Give up")
  expect hours(tab) == "6 hours left" and reasons(tab) == List.filled(6, Text("Empty"))
  for hold in 1..=3 {
    for verb in ["Trim", "Strap"] { expect_no_effect(tab, "{verb} hold {hold}") }
  }
}

test "the gang's last hour wins the Puffin her third star" {
  tab = open_game()
  load(tab, puffin_load)
  expect loads(tab) == ["636", "80", "634"]
  expect tab.texts(css(".price")) == ["1 h", "4 h", "1 h", "5 h", "1 h", "4 h"]
  work(tab, ["Strap hold 2", "Trim hold 1"])
  expect hours(tab) == "0 hours left" and reasons(tab)[4] == "No time"
  expect_no_effect(tab, "Trim hold 3")
  sail(tab)
  expect shifted(tab).is_near(28.0, 5.0) and results(tab)[3] == "5 bursts, 10 spilled"
  expect shares(tab)[1] == "0" and tab.count(css(".earned")) == 3
}

test "the gang saves a Heron that would have capsized" {
  tab = open_game()
  load(tab, slack_load)
  expect loads(tab) == ["420", "90", "400"] and said(tab).ends_with("would roll her over.")
  expect tab.texts(css(".price"))[3] == "8 h"
  expect_no_effect(tab, "Strap hold 2")
  work(tab, ["Strap hold 1", "Strap hold 3", "Trim hold 2"])
  expect hours(tab) == "1 hour left" and said(tab).ends_with("She's fit to sail.")
  sail(tab)
  expect shifted(tab).is_near(68.0, 5.0) and tab.count(css(".earned")) == 2
  expect shares(tab) == ["0", results(tab)[2].cut(' ').0, "0"]
}

test "trimming can cure a lean, and the refusal goes at once" {
  tab = open_game()
  load(tab, tight_load.and_then(30, 38, 8))
  tab.click("Declare her ready")
  expect survey(tab)[0] == "2.2° right" and tab.count(css(".refusal")) == 1
  tab.click("Trim hold 2")
  expect tab.count(css(".refusal")) == 0 and said(tab).ends_with("She's settling…")
  wait(20s)
  expect survey(tab)[0] == "Level" or number_in(survey(tab)[0]) <= 0.3
  tab.click("Declare her ready")
  expect tab.is_visible("She has sailed")
}

test "trimming can make a lean worse" {
  tab = open_game()
  load(tab, loose_load)
  expect survey(tab)[0] == "1.4° left"
  work(tab, ["Trim hold 2"])
  expect number_in(survey(tab)[0]).is_near(5.8, 0.3) and survey(tab)[0].ends_with("left")
  tab.click("Declare her ready")
  expect tally(tab)[0] == "840" and tab.count(css(".refusal")) == 1
}

test "the gang does nothing during a burst, at sea or after the result" {
  set_time_limit(120s)
  tab = open_game()
  load(tab, tight_load.and_then(30, 38, 6))
  work(tab, ["Strap hold 3"])
  buttons = ["Strap hold 1", "Trim hold 2", "Cut straps on hold 3"]
  expect not buttons.any(button => tab.is_disabled(button))

  aim(tab, 45, 100, 1)
  tab.click("Pour 10")
  expect reasons(tab) == List.filled(6, Text("Pouring"))
  for button in buttons { expect_no_effect(tab, button) }
  wait(20s)
  tab.click("Declare her ready")
  for pause in [2s, 25s] {
    wait(pause)
    expect reasons(tab) == List.filled(6, Text("Too late"))
    for button in buttons { expect_no_effect(tab, button) }
  }

  expect tab.count(css(".report")) == 1 and hours(tab) == "4 hours left"
}
