// Measures the page in a real browser.
import test_tabs { BrowserTab, css, wait }
import ./playing { aim, choose, load, load_marigold, open_game, pour, sail }
import ./rules/fleet
import ./rules/recordings { empress_load, loose_load, sinking_load, tight_load }
import ./rules/score { Verdict }
import ./screens { Screen, edge_screens, is_inside, widths }

with test_tabs

// On a phone, or in a low window, the sliders are one above another.
fn expect_neat_dials(tab: BrowserTab, is_stacked: Bool = false) {
  // A line of a reading is about 26 pixels high.
  expect tab.bounding_boxes(css(".reading")).map(box => box.height < 35.0) == [true, true, true]
  sliders = tab.bounding_boxes(css(".dial input"))
  expect sliders.all(slider => if is_stacked {
    slider.x == sliders[0].x
  } else {
    slider.y == sliders[0].y
  })

  others = sliders + tab.bounding_boxes(css(".dial span, #pour"))
  for reading in tab.bounding_boxes(css(".reading")) {
    expect not others.any(other => other.overlaps(reading))
  }

  expect not tab.overflows_horizontally(css(".controls"))
}

// The stage cuts off whatever sticks out of it.
fn expect_whole_result(tab: BrowserTab) {
  expect is_inside(tab.bounding_box(css(".report")), tab.bounding_box(css(".stage")))
}

// Every result has one more sentence once each ship has a star.
fn open_finished_game() -> BrowserTab {
  tab = open_game()
  tab.store(
    :local,
    "grain-ship",
    `{"best":{"Marigold":1,"Puffin":1,"Crooked Meg":1,"Kittiwake":1,"Heron":1,"Empress":1,"Curlew":1}}`,
  )
  tab.reload()
  tab
}

test "in a short window, each reading is on one line and the sliders are in a row" {
  tab = open_game()
  tab.resize(1280, 560)
  for tenths in [8, 60] {
    aim(tab, 45, 45, tenths)
    expect_neat_dials(tab)
  }
}

test "in a short window, the result shows whole" {
  set_time_limit(180s)
  tab = open_finished_game()
  tab.resize(1280, 560)
  for headline in ["The cargo held", "She capsized"] {
    if headline == "The cargo held" { load_marigold(tab) } else { load(tab, loose_load) }
    sail(tab)
    expect tab.is_visible(headline)
    expect_whole_result(tab)
    Screen { width: 1280, height: 560 }.expect_in_view(tab, [".report"])
  }
}

test "in any window, the widest readings fit their dials" {
  set_time_limit(120s)
  tab = open_game()
  aim(tab, 75, 100, 60)
  for screen in edge_screens() {
    tab.resize(screen.width, screen.height)
    expect_neat_dials(tab, is_stacked: screen.has_phone_width() or screen.is_low())
  }
}

test "in any window, every result shows whole" {
  set_time_limit(180s)
  verdict = Verdict.all[each(0..Verdict.all.size)]
  tab = open_finished_game()
  match verdict {
    :held => load_marigold(tab)
    :shifted => load(tab, tight_load.and_then(30, 38, 6))
    :short => choose(tab, "Heron, 1 star")
    :capsized => load(tab, loose_load)
    :swamped => load(tab, sinking_load)
  }

  if verdict != :swamped { tab.click("Declare her ready") }
  if verdict == :short { tab.click("Sail anyway") }
  wait(25s)
  for screen in edge_screens() {
    tab.resize(screen.width, screen.height)
    expect_whole_result(tab)
  }
}

test "each ship's name is on her pennant, clear of her mast and funnel" {
  tab = open_game()
  for job in fleet.jobs {
    choose(tab, "{job.name}, 0 stars")
    name = tab.bounding_box(css(".scene .ship-name"))
    expect is_inside(name, tab.bounding_box(css(".scene .pennant")))
    if job.ship.fittings.is_empty() { continue }
    expect not tab.bounding_boxes(css(".scene .fitting")).any(box => box.overlaps(name))
  }
}

test "on a phone, the order and the amounts show with the picture and Pour" {
  tab = open_game()
  expect not tab.is_visible(css(".glance"))
  tab.resize(390, 800)
  load(tab, empress_load.first(1).and_then(45, 100, 3))
  expect tab.texts(css(".glance dt")) == ["Order", "Aboard", "Spilled"]
  expect tab.texts(css(".glance dd")) == ["2,200", "470", "30"]
  Screen { width: 390, height: 800 }.expect_in_view(tab, [".scene", ".glance", "#pour"])

  // Two lines of 12 pixels are at least 24 high. The Empress leaves the label the least room.
  label = tab.bounding_box(css(".two-lines"))
  expect label.height >= 24.0 and is_inside(label, tab.bounding_box(css(".scene")))
}

test "in any window, the gang's buttons have room for their words" {
  set_time_limit(120s)
  tab = open_game()
  choose(tab, "Empress, 0 stars")
  pour(tab, 30, 47, 10)
  tab.click("Strap hold 3")
  for screen in edge_screens() {
    tab.resize(screen.width, screen.height)
    buttons = tab.bounding_boxes(css(".work button"))
    for i, words in tab.bounding_boxes(css(".offer")) { expect is_inside(words, buttons[i]) }
    for i, words in tab.bounding_boxes(css(".why")) { expect words.width <= buttons[i].width }
    expect not tab.overflows_horizontally(css("html"))
  }
}

test "in any window, Trim and sail is beside Declare her ready, and both have room for their words" {
  set_time_limit(120s)
  tab = open_game()
  load_marigold(tab)
  for label in ["Trim and sail 3 h", "Casting off…"] {
    // At 540 the harbor master's panel is at its narrowest.
    for width in widths[..] + [540] {
      tab.resize(width, 800)
      (declare, trim) = (tab.bounding_box(css("#declare")), tab.bounding_box(label))
      expect declare.y == trim.y and declare.x + declare.width < trim.x and trim.height < 45.0
      for part in ["#declare", "#trim-and-sail", "html"] {
        expect not tab.overflows_horizontally(css(part))
      }
    }

    tab.press("t")
  }
}

test "on a phone, Trim and sail scrolls to the picture, unless it's dimmed" {
  tab = open_game()
  tab.resize(360, 600)
  tab.press_in("Trim and sail", "enter")
  expect tab.bounding_box(css(".stage")).y < 0.0
  load_marigold(tab)
  tab.click("Trim and sail 3 h")

  // A page scrolls by whole pixels.
  expect tab.bounding_box(css(".stage")).y.round() == 0.0
}

test "on a laptop, the Empress's holds are in one row, and she can be declared without scrolling" {
  laptop = Screen { width: 1366, height: 680 }
  tab = laptop.open()
  choose(tab, "Empress, 0 stars")
  holds = tab.bounding_boxes(css(".hold"))
  expect holds.size == 5 and holds.all(hold => hold.y == holds[0].y and hold.y < 640.0)
  laptop.expect_in_view(tab, ["#declare"])
}

test "on a phone, the help opens at its top" {
  tab = open_game()
  tab.resize(390, 800)
  tab.click("How to play")
  wait(1s)
  expect is_inside(tab.bounding_box(css(".help h2")), tab.bounding_box(css(".help")))
}
