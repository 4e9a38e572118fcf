// Presses buttons twice, as an impatient or unsteady player does.
import random
import test_tabs { BrowserTab, becomes_true, css, wait }
import ./playing {
  aim, hours, load, load_marigold, logbook, on_page, open_game, open_phone, pour, said, sail,
  shifted, tally,
}
import ./rules/recordings { curlew_load, usual_load }

with test_tabs

// These press a point of the screen, whatever is there.
fn tap_at(tab: BrowserTab, spot: (F64, F64)) {
  (top, x, y) = on_page(tab, spot.0, spot.1)
  tab.finger_down(top, x, y)
  tab.finger_up()
}

fn click_at(tab: BrowserTab, spot: (F64, F64)) {
  (top, x, y) = on_page(tab, spot.0, spot.1)
  tab.point_at(top, x, y)
  tab.pointer_down()
  tab.pointer_up()
}

fn middle(tab: BrowserTab, target: Str) -> (F64, F64) {
  box = tab.bounding_box(target)
  (box.x + box.width / 2.0, box.y + box.height / 2.0)
}

// Brings the target's middle as near to this height on the screen as the page can.
fn scroll(tab: BrowserTab, target: Str, height: F64) {
  tab.hover(target)
  tab.scroll_by(target, 0.0, middle(tab, target).1 - height)
}

test "a double-click on Strap leaves the hold strapped" {
  set_time_limit(120s)
  tab = open_game()
  load(tab, curlew_load)
  tab.double_click("Strap hold 1")
  wait(20s)
  expect hours(tab) == "1 hour left" and logbook(tab)[4..] == ["Strapped hold 1"]
  tab.click("Trim and sail 1 h")
  wait(30s)
  expect shifted(tab).is_near(52.0, 5.0) and tab.count(css(".earned")) == 3
}

test "a second click on Strap cuts the straps only once a second has passed" {
  set_time_limit(120s)
  (gap, is_cut) = each((990ms, false), (1s, true), (1500ms, true))
  tab = open_game()
  load(tab, curlew_load.first(1))
  spot = middle(tab, "Strap hold 1")
  click_at(tab, spot)
  wait(gap)
  click_at(tab, spot)
  expect logbook(tab).has("Cut straps on hold 1") == is_cut and hours(tab) == "1 hour left"
}

test "a second tap on Trim and sail doesn't pour" {
  set_time_limit(120s)
  gap = each(150ms, 450ms, 700ms, 900ms)
  tab = open_phone()
  load_marigold(tab)
  scroll(tab, "Trim and sail 3 h", 460.0)
  spot = middle(tab, "Trim and sail 3 h")
  expect spot.1.is_near(460.0, 1.0)
  tap_at(tab, spot)
  expect said(tab) == "400 in, 0 spilled. She's casting off…"
  expect 0.0 <= tab.bounding_box(css(".advice")).y <= 700.0
  wait(gap)
  tap_at(tab, spot)
  wait(30s)
  expect tally(tab) == ["1,200", "0", "800"] and hours(tab) == "3 hours left"
  expect shifted(tab).is_near(48.0, 5.0)
}

test "a second tap doesn't move a slider that has come under it, and a later one does" {
  set_time_limit(120s)
  tab = open_phone()
  load_marigold(tab)
  scroll(tab, "Trim and sail 3 h", 385.0)
  spot = middle(tab, "Trim and sail 3 h")
  for is_moved in [false, false, true] {
    tap_at(tab, spot)
    expect (tab.value("Force") != "36") == is_moved
    wait(700ms)
  }
}

test "after a second tap in the Fleet, the question waits for its answer" {
  set_time_limit(120s)
  gap = each(150ms, 450ms, 600ms, 700ms, 900ms)
  tab = open_phone()
  load_marigold(tab)
  for answer in ["Carry on", "Give up"] {
    tab.tap(css("#fleet"))
    wait(2s)
    tap_at(tab, (304.0, 424.0))
    wait(gap)
    tap_at(tab, (304.0, 424.0))
    expect tab.is_visible("Give up on this load?")

    // The tap that did nothing doesn't begin another second.
    wait(1500ms - gap)
    if answer == "Give up" { tap_at(tab, (304.0, 424.0)) } else { tab.tap(answer) }
    wait(2s)
    expect tally(tab)
      == if answer == "Give up" { ["0", "0", "2,800"] } else { ["1,200", "0", "800"] }
  }
}

test "quick presses of a shovel all count" {
  set_time_limit(120s)
  tab = open_game()
  load_marigold(tab)
  tab.double_click("Shovel out hold 2")
  expect tally(tab) == ["1,150", "50", "800"]
  for key in ["enter", "enter", "space", "space"] { tab.press(key) }
  for _ in 0..2 { tab.tap("Shovel out hold 2") }
  expect tally(tab) == ["1,000", "200", "800"]
}

test "quick presses of Mute all count" {
  tab = open_game()
  tab.double_click("Mute")
  expect tab.attribute("Mute", "aria-pressed") == "true"
  for is_muted in ["false", "true"] {
    click_at(tab, middle(tab, "Mute"))
    expect tab.attribute("Mute", "aria-pressed") == is_muted
  }
}

test "Enter, Tab and Enter at once loses the second Enter, and a later one works" {
  tab = open_game()
  pour(tab, 30, 15, 40)
  tab.focus("Trim hold 1")
  for key in ["enter", "tab", "enter"] { tab.press(key) }
  expect hours(tab) == "5 hours left" and tab.is_focused("Strap hold 1")
  wait(1500ms)
  tab.press("enter")
  expect hours(tab) == "1 hour left" and logbook(tab)[1..] == ["Trimmed hold 1", "Strapped hold 1"]
}

test "quick presses of two neighbors both count, however close they are" {
  tab = open_game()
  pour(tab, 30, 15, 40)
  (trim, strap) = (tab.bounding_box("Trim hold 1"), tab.bounding_box("Strap hold 1"))
  y = middle(tab, "Trim hold 1").1
  for x in [trim.x + trim.width - 2.0, strap.x + 2.0] { click_at(tab, (x, y)) }
  expect logbook(tab)[1..] == ["Trimmed hold 1", "Strapped hold 1"]
}

test "a button that has just come can be pressed at once on another spot, or by another key" {
  tab = open_game()
  pour(tab, 30, 15, 40)
  box = tab.bounding_box("Strap hold 1")
  y = middle(tab, "Strap hold 1").1
  for x in [box.x + 10.0, box.x + 40.0] { click_at(tab, (x, y)) }
  expect logbook(tab)[1..] == ["Strapped hold 1", "Cut straps on hold 1"]
  tab.press_in("Start over", "enter")
  tab.press_in("Give up", "space")
  expect tally(tab) == ["0", "0", "2,000"]
}

test "a second press is ignored though another came between, or it's held past the second" {
  tab = open_game()
  pour(tab, 30, 15, 40)
  tab.click("Strap hold 1")
  tab.click("Forces")
  wait(900ms)
  tab.hover("Cut straps on hold 1")
  tab.pointer_down()
  wait(500ms)
  tab.pointer_up()
  expect tab.is_checked("Forces") and logbook(tab)[1..] == ["Strapped hold 1"]
}

test "a second Enter that's held past the second is ignored until it's let go" {
  tab = open_game()
  pour(tab, 30, 15, 40)
  tab.press_in("Strap hold 1", "enter")
  tab.key_down("enter")
  wait(1500ms)
  tab.key_repeat("enter")
  tab.key_up("enter")
  expect tab.is_focused("Cut straps on hold 1")
  tab.press("enter")
  expect logbook(tab)[1..] == ["Strapped hold 1", "Cut straps on hold 1"]
}

test "a second Enter on Next ship doesn't pour, and a later one does" {
  set_time_limit(120s)
  tab = open_game()
  load_marigold(tab)
  sail(tab)
  tab.press("enter")
  wait(150ms)
  tab.press("enter")
  wait(1350ms)
  expect tab.texts(css(".ship-name")) == ["Puffin"] and tab.is_enabled("Pour 200")
  tab.press("enter")
  expect tab.is_visible("Pouring…")
}

type Hand = finger | mouse | enter | space

fn press(tab: BrowserTab, hand: Hand, spot: (F64, F64)) {
  match hand {
    :finger => tap_at(tab, spot)
    :mouse => click_at(tab, spot)
    :enter | :space => tab.press(hand.name)
  }
}

// All that the page shows, and what has the focus.
fn state(tab: BrowserTab) -> List<Text> { [tab.screen()] + tab.texts(css(":focus")) }

// A game with every kind of button in it, but for the shovels and Mute, which count each press.
// Each "Pour 400" is a part of the Marigold's usual load.
const tour: List<Text> = [
  "Pour 400",
  "Pour 400",
  "Pour 400",
  "Logbook",
  "Close",
  "How to play",
  "Close",
  "Start over",
  "Carry on",
  "Fleet ★ 0/21",
  "Close",
  "Fleet ★ 0/21",
  "Empress, 0 stars",
  "Carry on",
  "Strap hold 2",
  "Cut straps on hold 2",
  "Trim hold 1",
  "Trim and sail 1 h",
  "Next ship",
  "Declare her ready",
  "Keep loading",
  "Declare her ready",
  "Sail anyway",
  "Load her again",
  "Pour 200",
  "Start over",
  "Give up",
  "Fleet ★ 3/21",
  "Curlew, 0 stars",
  "Pour 200",
]

// The scrolling, the point on the button, the gap and the second press's slip are all drawn.
test "in any window, a second press of any button within a second does nothing" {
  set_time_limit(300s)
  (hand, width, height): (Hand, Int, Int) = each(
    (:finger, 390, 800),
    (:finger, 844, 390),
    (:mouse, 1280, 800),
    (:mouse, 360, 600),
    (:enter, 1280, 800),
    (:space, 1280, 800),
  )
  tab = if hand == :finger { open_phone() } else { open_game() }
  tab.resize(width, height)
  var draw = random.new(width)
  for i, button in tour {
    if button == "Pour 400" {
      (angle, force, tenths) = usual_load.bursts[i]
      aim(tab, angle, force, tenths)
    }

    scroll(tab, button, F64(50 + draw.below(height - 100)))
    tab.focus(button)
    (x, y) = middle(tab, button)
    spot = (x + (draw.float() - 0.5) * 0.6 * tab.bounding_box(button).width, y)
    press(tab, hand, spot)
    wait(Duration.from_ms(draw.below(1000)))
    before = state(tab)
    press(tab, hand, (spot.0 + F64(draw.below(13) - 6), spot.1 + F64(draw.below(13) - 6)))
    expect (button, state(tab)) == (button, before)
    wait(if button.starts_with("Trim and") or button == "Sail anyway" { 30s } else { 1s })
    expect becomes_true(20s, () => not tab.is_visible("Wait for her to settle"))
  }
}
