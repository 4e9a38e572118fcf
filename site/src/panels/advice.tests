import test_tabs { BrowserTab, css, wait }
import ../playing {
  hours, load, load_marigold, loads, open_game, pour, results, said, sail, sail_short, shares,
  survey, work,
}
import ../rules/recordings {
  deep_load, leaning_load, loose_load, short_load, slack_load, tender_load, tight_load,
}

with test_tabs

test "the advice follows the loading" {
  tab = open_game()
  expect said(tab) == "She needs 1,200 measures. Drag in the sky to aim, then pour."
  pour(tab, 30, 15, 40)
  expect said(tab) == "400 in, 0 spilled. She leans left, and needs weight on the right."
  pour(tab, 30, 58, 40)
  expect said(tab) == "400 in, 0 spilled. 400 to go."
  pour(tab, 30, 36, 40)
  expect said(tab) == "400 in, 0 spilled. She's fit to sail."
  pour(tab, 30, 35, 29)
  pour(tab, 30, 54, 4)
  expect said(tab) == "40 in, 0 spilled. Her mark is under. Level her, or shovel some out."
}

test "the advice says when the order can no longer be filled" {
  tab = open_game()
  for _ in 0..2 { pour(tab, 45, 100, 40) }
  expect said(tab) == "0 in, 400 spilled. 1,200 to go."
  pour(tab, 45, 100, 1)
  expect said(tab).contains("too little left")
}

test "once the silo is empty, the advice for a lean is to shovel" {
  tab = open_game()
  load_marigold(tab)
  pour(tab, 30, 14, 20)
  pour(tab, 45, 100, 60)
  expect said(tab) == "0 in, 600 spilled. She leans left, so shovel some out on that side."
}

test "the advice for a lean doesn't send grain or a shovel to a strapped hold" {
  tab = open_game()
  load(tab, tight_load.first(1).and_then(30, 66, 3))
  expect said(tab) == "30 in, 0 spilled. She leans left, and needs weight on the right."
  work(tab, ["Strap hold 3"])
  expect said(tab) == "30 in, 0 spilled. She leans left, so shovel some out on that side."
  work(tab, ["Strap hold 1"])
  expect said(tab)
    == "30 in, 0 spilled. She leans left, so cut the straps on the right and pour there."
}

test "once the silo is empty, the advice for a strapped low side is to cut and shovel" {
  tab = open_game()
  load_marigold(tab)
  pour(tab, 30, 14, 20)
  pour(tab, 45, 100, 60)
  work(tab, ["Strap hold 1"])
  expect said(tab)
    == "0 in, 600 spilled. She leans left, so cut the straps on that side and shovel."
}

pub const capsize_warning = "The harbor master will pass her, but the swell would roll her over."

fn looks_alarming(tab: BrowserTab) -> Bool { tab.count(css(".advice.warning")) == 1 }
fn is_highlighted(tab: BrowserTab) -> Bool { tab.count(css("#declare.primary")) == 1 }

test "a ship that would capsize is warned of, and still sails with no question" {
  tab = open_game()
  load(tab, loose_load)
  expect loads(tab) == ["330", "300", "210"]
  expect said(tab) == "80 in, 0 spilled. {capsize_warning}"
  expect looks_alarming(tab) and not is_highlighted(tab)
  tab.click("Declare her ready")
  expect tab.is_visible("She has sailed") and not looks_alarming(tab)
  wait(25s)
  expect results(tab) == ["She capsized", "0 aboard", "340 shifted", "5 bursts, 840 spilled"]
  expect tab.count(css(".earned")) == 0
}

test "a Heron with her narrow holds full is fit to sail, and arrives" {
  tab = open_game()
  load(tab, tight_load)
  expect loads(tab) == ["430", "0", "430"] and said(tab) == "140 in, 0 spilled. She's fit to sail."
  expect is_highlighted(tab) and not looks_alarming(tab)
  sail(tab)
  expect results(tab) == ["The cargo held", "860 aboard", "4 shifted", "5 bursts, 0 spilled"]
  expect tab.count(css(".earned")) == 3
}

test "the advice doesn't give away that the cargo will shift" {
  set_time_limit(120s)
  tab = open_game()
  load(tab, tight_load)
  pour(tab, 30, 38, 6)
  expect loads(tab) == ["430", "60", "430"] and said(tab) == "60 in, 0 spilled. She's fit to sail."
  expect is_highlighted(tab) and not looks_alarming(tab)
  sail(tab)
  expect results(tab) == ["The cargo shifted", "920 aboard", "63 shifted", "6 bursts, 0 spilled"]
  expect tab.count(css(".earned")) == 2
}

test "the warning follows each shovelful, once she lies still" {
  set_time_limit(120s)
  tab = open_game()
  load(tab, slack_load.first(4).and_then(30, 17, 14).and_then(30, 38, 10))
  for left in ["100", "75", "50"] {
    expect loads(tab) == ["430", left, "400"]
      and said(tab) == "100 in, 0 spilled. {capsize_warning}"
    expect looks_alarming(tab) and not is_highlighted(tab)
    tab.click("Shovel out hold 2")
    expect said(tab) == "100 in, 0 spilled. She's settling…"
    expect not looks_alarming(tab) and not is_highlighted(tab)
    wait(10s)
  }

  expect said(tab) == "100 in, 0 spilled. She's fit to sail."
  expect is_highlighted(tab) and not looks_alarming(tab)
  sail(tab)
  expect results(tab) == ["The cargo shifted", "855 aboard", "50 shifted", "6 bursts, 75 spilled"]
  expect tab.count(css(".earned")) == 2
}

test "a ship that would be refused hears about her lean, and not the swell" {
  tab = open_game()
  load(tab, tight_load)
  pour(tab, 30, 38, 8)
  expect tab.texts(css(".fault dd")) == ["2.2° right"]
  expect said(tab) == "80 in, 0 spilled. She leans right, and needs weight on the left."
  expect not looks_alarming(tab) and not is_highlighted(tab)
  tab.click("Declare her ready")
  expect tab.texts(css(".refusal")) == ["Departure refused: she leans past the limit."]
}

test "a ship that's short of her order isn't warned, though she would capsize" {
  tab = open_game()
  load(tab, short_load)
  expect said(tab) == "70 in, 0 spilled. 50 to go."
  expect not looks_alarming(tab) and not is_highlighted(tab)
  sail_short(tab)
  expect tab.is_visible("She capsized") and tab.is_visible("5 bursts, 770 spilled")
}

test "a warning doesn't carry over to a fresh start" {
  tab = open_game()
  load(tab, loose_load)
  tab.click("Start over")
  tab.click("Give up")
  expect said(tab).starts_with("She needs 820") and not looks_alarming(tab)
}

pub const loss_warning = "She's fit to sail, but trimming would lose her."
pub const refusal_warning = "She's fit to sail, but trimming would get her refused."

test "a fit ship that trimming would capsize is warned of, and either button still sends her" {
  set_time_limit(180s)
  is_trimmed = each(false, true)
  tab = open_game()
  load(tab, tender_load)
  expect said(tab) == "22 in, 8 spilled. {loss_warning}"
  expect looks_alarming(tab) and is_highlighted(tab)
  tab.click(if is_trimmed { "Trim and sail 2 h" } else { "Declare her ready" })
  wait(30s)
  if is_trimmed {
    expect results(tab)[0] == "She capsized"
  } else {
    expect results(tab)[1] == "942 aboard" and tab.count(css(".earned")) == 1
  }
}

test "that warning goes once both her narrow holds are strapped, and she can be trimmed safely" {
  set_time_limit(180s)
  tab = open_game()
  load(tab, tender_load)
  expect loads(tab)[0] == "432" and tab.texts(css(".room"))[0] == "Full"
  expect tab.texts(css(".why"))[0] == "It's level"
  work(tab, ["Strap hold 1"])
  expect hours(tab) == "4 hours left" and said(tab) == "22 in, 8 spilled. {loss_warning}"
  work(tab, ["Strap hold 3"])
  expect said(tab) == "22 in, 8 spilled. She's fit to sail." and not looks_alarming(tab)
  tab.click("Trim and sail 1 h")
  wait(30s)
  expect results(tab)[..3] == ["The cargo shifted", "942 aboard", "69 shifted"]
  expect shares(tab) == ["0", "69", "0"] and tab.count(css(".earned")) == 1
}

test "a fit ship that trimming would leave leaning is warned of, and her hours stay spent" {
  set_time_limit(120s)
  tab = open_game()
  load(tab, leaning_load)
  expect survey(tab)[0] == "2.8° left" and said(tab) == "297 in, 73 spilled. {refusal_warning}"
  expect looks_alarming(tab) and is_highlighted(tab)
  work(tab, ["Trim and sail 2 h"])
  expect tab.texts(css(".refusal")) == ["Departure refused: she leans past the limit."]
  expect survey(tab)[0] == "3.1° left" and hours(tab) == "4 hours left" and not looks_alarming(tab)
}

test "so is one whose mark trimming would put under" {
  set_time_limit(120s)
  tab = open_game()
  load(tab, deep_load)
  expect said(tab).ends_with(refusal_warning)
  work(tab, ["Trim and sail 3 h"])
  expect tab.texts(css(".refusal")) == ["Departure refused: her load mark is underwater."]
  expect hours(tab) == "3 hours left"
}
