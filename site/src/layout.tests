// Measures the page in a real browser.
import test_tabs { BoundingBox, BrowserTab, css, wait }
import ./playing { aim, load_heron, load_marigold, loose_load, open_game }

with test_tabs

fn is_inside(inner: BoundingBox, outer: BoundingBox) -> Bool {
  outer.x <= inner.x <= outer.x + outer.width - inner.width
    and outer.y <= inner.y <= outer.y + outer.height - inner.height
}

fn expect_neat_dials(tab: BrowserTab) {
  // A line of a reading is about 26 pixels high.
  expect tab.bounding_boxes(css(".reading")).map(box => box.height < 35.0) == [true, true, true]
  sliders = tab.bounding_boxes(css(".dial input"))
  expect sliders.all(slider => slider.y == sliders[0].y)
}

// The stage cuts off whatever sticks out of it.
fn expect_whole_result(tab: BrowserTab) {
  expect is_inside(tab.bounding_box(css(".report")), tab.bounding_box(css(".stage")))
}

// Every result has one more sentence once each ship has a star.
fn open_finished_game() -> BrowserTab {
  tab = open_game()
  tab.store(
    :local,
    "grain-ship",
    `{"best":{"Marigold":1,"Puffin":1,"Crooked Meg":1,"Kittiwake":1,"Heron":1,"Empress":1}}`,
  )
  tab.reload()
  tab
}

test "in a short window, each reading is on one line and the sliders are in a row" {
  tab = open_game()
  tab.resize(1280, 560)
  for tenths in [8, 60] {
    aim(tab, 45, 45, tenths)
    expect_neat_dials(tab)
  }
}

test "in a short window, the result shows whole" {
  set_time_limit(180s)
  tab = open_finished_game()
  tab.resize(1280, 560)
  for headline in ["The cargo held", "She capsized"] {
    if headline == "The cargo held" { load_marigold(tab) } else { load_heron(tab, loose_load) }
    tab.click("Declare her ready")
    wait(25s)
    expect tab.is_visible(headline)
    expect_whole_result(tab)
    screen = BoundingBox { x: 0.0, y: 0.0, width: 1280.0, height: 560.0 }
    expect is_inside(tab.bounding_box(css(".report")), screen)
  }
}
