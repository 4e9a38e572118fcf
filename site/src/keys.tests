import test_tabs { css, wait }
import ./playing { dials, open_game, pour, tally }

with test_tabs

test "the keys aim and pour, and do nothing during a burst" {
  tab = open_game()
  for key in ["up", "up", "down", "right", "right", "right", "left", "s", "s", "l"] {
    tab.press(key)
  }

  expect dials(tab) == ["46°", "47%", "1.9 s"]
  tab.press("p")
  wait(1s)
  for key in ["up", "right", "l", "p", "r"] { tab.press(key) }
  wait(20s)
  expect dials(tab) == ["46°", "47%", "1.9 s"] and tally(tab) == ["190", "0", "1,810"]

  // The question is about the cargo as it is, so nothing can be poured behind it.
  tab.press("r")
  tab.press("p")
  wait(10s)
  expect tab.is_visible("Sail without the full order?") and tally(tab) == ["190", "0", "1,810"]
}

test "a slider that has the focus keeps the arrow keys for itself" {
  tab = open_game()
  tab.press_in("Duration", "right")
  expect dials(tab) == ["45°", "45%", "2.1 s"]
  tab.press("p")
  wait(20s)
  expect tally(tab) == ["210", "0", "1,790"]
  tab.press("p")
  expect tab.is_visible("Pouring…")
}

test "the help explains the gang, and lists the keys" {
  tab = open_game()
  tab.click("How to play")
  expect tab.is_visible("Raise the spout") and tab.has_text(css(".help"), "6 hours for each load")
  expect tab.texts(css(".help dt")).last() == "Trim and sail"
  expect tab.texts(css(".help dd")).last() == "T"
  tab.press("escape")
  expect not tab.is_visible("Raise the spout")
}

test "a slider still has the arrow keys after a burst" {
  tab = open_game()
  tab.press_in("Duration", "p")
  wait(20s)
  tab.press("right")
  expect dials(tab) == ["45°", "45%", "2.1 s"]
}

test "every control that Tab reaches keeps the focus through a burst" {
  set_time_limit(120s)
  tab = open_game()
  for force in [15, 58, 36] { pour(tab, 30, force, 1) }
  tab.focus(css("#fleet"))
  var names = List<Text>()
  while names.last() != "Trim and sail" {
    name = tab.name_of(css(":focus"))
    tab.press("p")
    expect tab.is_visible("Pouring…")
    wait(10s)
    expect tab.is_focused(name)
    names.push(name)
    tab.press("tab")
  }

  expect ["Angle", "Pour 10", "Shovel out hold 3", "Declare her ready"].all(name => names.has(name))
}

test "a shovel keeps the focus when it has emptied its hold" {
  tab = open_game()
  pour(tab, 30, 36, 1)
  tab.press_in("Shovel out hold 2", "enter")
  wait(10s)
  expect tab.is_disabled("Shovel out hold 2") and tab.is_focused("Shovel out hold 2")
}

test "a locked slider doesn't move, and gives the focus to the result" {
  tab = open_game()
  tab.press_in("Duration", "p")
  for key in ["right", "end"] { tab.press(key) }
  tab.point_at("Force", 5.0, 5.0)
  tab.pointer_down()
  tab.pointer_up()
  expect (tab.value("Force"), tab.value("Duration")) == ("45", "20")
  wait(10s)
  expect dials(tab) == ["45°", "45%", "2.0 s"]

  tab.press_in("Duration", "r")
  tab.click("Sail anyway")
  wait(25s)
  expect tab.is_focused("Load her again")
}
