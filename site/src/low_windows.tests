// Plays in windows that are too low for the picture to have their whole width.
import random
import test_tabs { BrowserTab, css, wait }
import ./playing {
  aim, choose, dials, load, on_page, open_game, open_phone, pour, pour_all, results, said, sail,
  sail_short, shares,
}
import ./rules/recordings { loose_load, usual_load }
import ./screens { Screen, edge_screens }

with test_tabs

const low_screens = [
  Screen { width: 844, height: 390, has_touch: true },
  Screen { width: 915, height: 360, has_touch: true },
  Screen { width: 667, height: 375, has_touch: true },
  Screen { width: 910, height: 430, has_touch: false },
]

// A page scrolls by whole pixels, so an edge may be out by part of one.
const slack = 1.0

// Scrolls down, from a point that's given as fractions of the screen.
fn swipe(screen: Screen, tab: BrowserTab, across: F64, down: F64) {
  if not screen.has_touch { return tab.scroll_by(css("main"), 0.0, 120.0) }
  (top, x, y) = on_page(tab, across * F64(screen.width), down * F64(screen.height))
  tab.finger_down(top, x, y)
  tab.finger_move(top, x, y - 120.0)
  tab.finger_up()
}

fn refuse_marigold(screen: Screen) -> BrowserTab {
  tab = screen.open()
  pour(tab, 30, 15, 40)
  tab.click("Declare her ready")
  tab
}

test "in a low window, the whole picture shows with Pour from the start" {
  screen = low_screens[each(0..low_screens.size)]
  screen.expect_in_view(screen.open(), [".scene", ".advice", "#pour"], slack: slack)
}

test "in a low window, a refusal shows with the whole picture and Pour" {
  set_time_limit(120s)
  screen = low_screens[each(0..low_screens.size)]
  tab = refuse_marigold(screen)
  expect tab.texts(css(".refusal")) == ["Departure refused: she leans past the limit."]
  screen.expect_in_view(tab, [".scene", ".refusal", ".advice", "#pour"], slack: slack)
}

test "in a low window, swipes or the wheel then reach every control, and don't aim" {
  set_time_limit(180s)
  screen = low_screens[each(0..low_screens.size)]
  across = each(0.4, 0.85)
  tab = refuse_marigold(screen)
  controls = css(".dock :is(button, input), aside button")
  var is_seen = List.filled(tab.count(controls), false)
  for _ in 0..8 {
    for i, box in tab.bounding_boxes(controls) {
      is_seen[i] = is_seen[i] or screen.shows(box, slack: slack)
    }

    swipe(screen, tab, across, 0.75)
  }

  expect not is_seen.has(false) and dials(tab) == ["30°", "15%", "4.0 s"]
}

test "in a low window, dragging in the sky still aims" {
  tab = low_screens[each(0..low_screens.size)].open()

  // At 45° and 14 m/s, the top of the arc is 10 m out from the spout and 5 m up.
  tab.finger_down(css(".scene"), 0.0, -150.0)
  tab.finger_move(css(".scene"), -135.0, -390.0)
  tab.finger_up()
  expect dials(tab) == ["45°", "80%", "2.0 s"] and tab.bounding_box(css("html")).y == 0.0
}

test "in a low window, a result shows with the picture, and its button can be pressed" {
  set_time_limit(180s)
  screen = low_screens[each(0..low_screens.size)]
  tab = screen.open()
  sail_short(tab)
  screen.expect_in_view(tab, [".scene", ".report", "#pour"], slack: slack)
  tab.tap("Load her again")
  screen.expect_in_view(tab, [".scene", ".advice", "#pour"], slack: slack)
}

test "turning a phone during a burst or at sea changes nothing in the voyage" {
  set_time_limit(120s)
  tab = open_phone()
  pour_all(tab, usual_load.bursts[..2])
  aim(tab, 30, 36, 40)
  tab.tap("Pour 400")
  wait(2s)
  tab.resize(844, 390)
  wait(20s)
  expect said(tab) == "400 in, 0 spilled. She's fit to sail."
  tab.tap("Declare her ready")
  wait(3s)
  tab.resize(390, 800)
  wait(25s)
  expect results(tab) == ["The cargo held", "1,200 aboard", "98 shifted", "3 bursts, 0 spilled"]
  expect shares(tab) == ["21", "35", "42"]
}

test "every part of the page agrees on which windows are low" {
  set_time_limit(120s)
  tab = open_game()
  for screen in edge_screens() {
    tab.resize(screen.width, screen.height)
    (picture, controls) = (tab.bounding_box(css(".scene")), tab.bounding_box(css(".controls")))
    (name, slider) = (tab.bounding_boxes(css(".dial span"))[0], tab.bounding_box("Angle"))
    are_controls_beside = controls.x >= picture.x + picture.width
    is_picture_small = tab.is_visible(css(".glance"))
    are_dials_one_line = slider.x >= name.x + name.width
    (is_low, is_phone) = (screen.is_low(), screen.has_phone_width())
    expect (screen, are_controls_beside, is_picture_small, are_dials_one_line)
      == (screen, is_low, is_low or is_phone, is_phone and not is_low)
  }
}

// These are the layout's edges, and 60 drawn windows of which half are under 640 pixels high.
fn any_screens() -> List<Screen> {
  var screens = edge_screens(), draw = random.new(26)
  for i in 0..60 {
    height = 320 + draw.below(if i % 2 == 0 { 320 } else { 760 })
    screens.push(Screen { width: 320 + draw.below(if i % 3 == 0 { 1600 } else { 700 }), height })
  }

  screens
}

// The Empress's five holds widen the page. Each burst leaves its ship leaning.
test "in any window, the answer to a declaration shows with the whole picture and Pour" {
  set_time_limit(240s)
  (ship, force, has_touch) = each(("Marigold", 15, true), ("Empress", 72, false))
  tab = if has_touch { open_phone() } else { open_game() }
  choose(tab, "{ship}, 0 stars")
  pour(tab, 30, force, 40)
  var cramped = List<(Int, Int)>()
  for screen in any_screens() {
    tab.resize(screen.width, screen.height)
    tab.scroll_by(css("main"), 0.0, 5000.0)
    tab.press_in("Declare her ready", "r")
    parts = tab.bounding_boxes(css(".scene, .refusal, .advice, #pour"))
    expect parts.size == 4 and not tab.overflows_horizontally(css("html"))

    // A finger in the sky aims, so a fifth of the screen has to be left for scrolling.
    picture = tab.bounding_box(css(".scene"))
    has_room = picture.width * picture.height <= 0.8 * F64(screen.width * screen.height)
    if not has_room or not parts.all(part => screen.shows(part, slack: slack)) {
      cramped.push((screen.width, screen.height))
    }
  }

  expect cramped.is_empty()
}

// A capsize has the longest story.
test "in any window, a result fits on the screen" {
  set_time_limit(240s)
  tab = open_phone()
  load(tab, loose_load)
  sail(tab)
  expect tab.is_visible("She capsized")
  for screen in any_screens() {
    tab.resize(screen.width, screen.height)
    expect tab.bounding_box(css(".report")).height <= F64(screen.height)
  }
}
