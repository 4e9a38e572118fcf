import test_tabs { BrowserTab, css, wait }
import ./playing { aim, choose, dials, loads, numbers, open_game, pour, tally }

with test_tabs

test "the first ship waits at the quay, under its posted limit" {
  tab = open_game()
  expect tab.texts(css(".hold-number")) == ["1", "2", "3"]
  expect tab.texts(css(".posted")) == ["3.0°"]
  expect tab.count(css(".load-mark")) == 2
  expect tally(tab) == ["0", "0", "2,000"]
}

test "a burst goes where the page says that it's aimed" {
  tab = open_game()
  aim(tab, 30, 41, 25)
  expect dials(tab) == ["30°", "41%", "2.5 s"] and tab.is_visible("Aimed at hold 2")
  tab.click("Pour 250")
  wait(20s)
  expect tally(tab) == ["250", "0", "1,750"]

  aim(tab, 45, 100, 4)
  expect tab.is_visible("Aimed at the water") and tab.count(css(".guide.misses")) == 1
  tab.click("Pour 40")
  wait(20s)
  expect tally(tab) == ["250", "40", "1,710"]
}

test "the spout is locked for as long as grain is in the air" {
  tab = open_game()
  tab.click("Pour 200")
  wait(3s)
  expect ["Angle", "Force", "Duration", "Pouring…"].all(control => tab.is_disabled(control))
  expect numbers(tab, ".stream .edge", "d").size > 100
  tab.press("enter")
  wait(20s)
  expect tally(tab) == ["200", "0", "1,800"] and not tab.is_disabled("Angle")
  expect numbers(tab, ".stream .edge", "d").is_empty()
}

fn figures(texts: [Text]) -> List<Int> {
  texts.map(text => text.replace(",", "").to_int() else panic("that isn't a whole number"))
}

test "the figures on the page add up in the middle of a burst too" {
  tab = open_game()
  aim(tab, 45, 27, 60)
  tab.click("Pour 600")
  for _ in 0..24 {
    wait(500ms)
    shown = figures(tally(tab))
    expect shown.sum() == 2000 and figures(loads(tab)).sum() == shown[0]
  }

  expect tally(tab)[2] == "1,400" and not tally(tab).has("0")
}

test "the silo runs out" {
  tab = open_game()
  for _ in 0..3 { pour(tab, 45, 100, 60) }
  expect numbers(tab, ".silo-level", "height") == [17.0]
  tab.click("Pour 200")
  wait(20s)
  expect tally(tab) == ["0", "2,000", "0"] and tab.is_disabled("Silo empty")
}

// Moves the pointer to a place that's given in meters.
fn point_at(tab: BrowserTab, x: F64, y: F64) { tab.point_at(css(".scene"), x * 30.0, -y * 30.0) }

test "dragging puts the top of the arc under the pointer, but only between bursts" {
  tab = open_game()

  // At 45° and 14 m/s, the top is 10 m out from the spout and 5 m up.
  point_at(tab, 0.0, 9.0)
  tab.pointer_down()
  point_at(tab, -4.5, 13.0)
  tab.pointer_up()
  point_at(tab, 0.0, 9.0)
  expect dials(tab) == ["45°", "80%", "2.0 s"]

  tab.click("Pour 200")
  point_at(tab, 0.0, 9.0)
  tab.pointer_down()
  expect dials(tab) == ["45°", "80%", "2.0 s"]
}

test "the forces' arrows are in line when the ship is at rest" {
  tab = open_game()
  tab.click("Forces")

  // She draws 1.43 m, and her center of weight is 2.4 m above her keel.
  expect numbers(tab, ".weight", "transform")[1].is_near(-29.0, 0.2)
  expect numbers(tab, ".lift", "transform")[1].is_near(21.0, 0.2)
  pour(tab, 30, 15, 40)
  weight_x = numbers(tab, ".weight", "transform")[0]
  expect weight_x < -30.0 and numbers(tab, ".lift", "transform")[0].is_near(weight_x, 0.15)
}

test "the page fits a phone, even with five holds" {
  tab = open_game()
  tab.resize(360, 740)
  choose(tab, "Empress, 0 stars")
  expect not tab.overflows_horizontally(css("html"))
}

test "on a phone, a refusal is scrolled into view" {
  tab = open_game()
  tab.resize(360, 600)
  choose(tab, "Crooked Meg, 0 stars")
  tab.click("Declare her ready")
  expect tab.bounding_box(css(".refusal")).y >= 0.0
}

// The hatch swings out from under this burst part way through, so its timing matters.
fn tally_at(frame_rate: Int) -> List<Text> {
  tab = open_game()
  tab.set_frame_rate(frame_rate)
  pour(tab, 45, 27, 60)
  tally(tab)
}

test "a burst comes out the same at any frame rate" {
  set_time_limit(120s)
  smooth = tally_at(60)
  expect smooth == tally_at(4) and not smooth.has("0")
}

test "random use doesn't break the page" {
  set_time_limit(120s)
  open_game().run_random_steps(60)
}
