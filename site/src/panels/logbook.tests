import test_tabs { BrowserTab, css, wait }
import ../playing { choose, load, load_marigold, open_game, pour, said, sail, shares, tally, work }
import ../rules/recordings { curlew_load, empress_load }

// The open logbook's cells, apart from the empty ones.
fn cells(tab: BrowserTab) -> Text {
  tab.texts(css(".logbook td")).filter(text => not text.is_empty()).join(" | ")
}

test "the logbook lists each burst with what became of it" with test_tabs {
  tab = open_game()
  tab.click("Logbook")
  expect tab.is_visible("Nothing has been poured yet.")
  tab.click("Close")
  pour(tab, 30, 41, 25)
  pour(tab, 45, 100, 4)
  tab.click("Logbook")
  expect tab.bounding_box(css("th:last-child")).x < tab.bounding_box("Close").x
  expect cells(tab)
    == "1 | 30° | 41% | 2.5 s | Calm | 250 | 0 | 2 | 45° | 100% | 0.4 s | Calm | 0 | 40"
}

test "each burst is listed with the wind that it met" with test_tabs {
  tab = open_game()
  choose(tab, "Empress, 0 stars")
  for _ in 0..2 { pour(tab, 45, 45, 1) }
  tab.click("Logbook")
  expect tab.texts(css(".logbook td:nth-child(5)")) == ["← 4 kn", "5 kn →"]
}

test "the Empress's winds come round again after six bursts" with test_tabs {
  set_time_limit(120s)
  tab = open_game()
  load(tab, empress_load.and_then(45, 100, 1))
  tab.click("Logbook")
  expect tab.texts(css(".logbook td:nth-child(5)"))
    == ["← 4 kn", "5 kn →", "8 kn →", "← 6 kn", "3 kn →", "7 kn →"]
  tab.click("Close")
  expect tab.texts(css(".wind")) == ["Wind ← 4 kn"]
  sail(tab)
  expect tally(tab)[..2] == ["2,202", "18"] and tab.count(css(".earned")) == 3
  expect shares(tab) == ["33", "0", "0", "0", "0"]
}

test "a burst that empties the silo is listed with the duration that was set" with test_tabs {
  tab = open_game()
  for _ in 0..3 { pour(tab, 45, 100, 60) }
  pour(tab, 30, 41, 60)
  expect tally(tab) == ["200", "1,800", "0"]
  expect said(tab)
    == "200 in, 0 spilled. There's too little left to fill the order, so you may want to start over."
  tab.click("Logbook")
  expect cells(tab).ends_with("| 4 | 30° | 41% | 6.0 s | Calm | 200 | 0")
}

test "work is listed in order among the bursts, and only bursts are numbered" with test_tabs {
  tab = open_game()
  load_marigold(tab)
  work(tab, ["Strap hold 2"])
  pour(tab, 30, 36, 10)
  work(tab, ["Cut straps on hold 2"])
  pour(tab, 30, 36, 5)
  work(tab, ["Trim hold 3", "Trim hold 1"])
  tab.click("Logbook")
  expect cells(tab)
    == [
      "1 | 30° | 15% | 4.0 s | Calm | 400 | 0",
      "2 | 30° | 58% | 4.0 s | Calm | 400 | 0",
      "3 | 30° | 36% | 4.0 s | Calm | 400 | 0",
      "Strapped hold 2 | 4 hours",
      "4 | 30° | 36% | 1.0 s | Calm | 0 | 100",
      "Cut straps on hold 2 | 0 hours",
      "5 | 30° | 36% | 0.5 s | Calm | 50 | 0",
      "Trimmed hold 3 | 1 hour",
      "Trimmed hold 1 | 1 hour",
    ].join(" | ")
  expect tab.bounding_box(css("th:last-child")).x < tab.bounding_box("Close").x
}

// No cell is cut short or off the screen. A title may run on over the empty cells beside it.
fn expect_all_in_view(tab: BrowserTab, width: Int, rows: Int) {
  expect not tab.overflows_horizontally(css(".logbook"))
  expect not tab.overflows_horizontally(css(".logbook .data-table"))
  for cell in tab.bounding_boxes(css(".logbook td")) {
    expect 0.0 <= cell.x <= F64(width) - cell.width
  }

  for column in 2..=7 {
    expect not tab.overflows_horizontally(css(".logbook th:nth-child({column})"))
    for row in 2..=rows + 1 {
      cell = css(".logbook [aria-rowindex='{row}'] td:nth-child({column})")
      expect not tab.overflows_horizontally(cell)
    }
  }
}

test "on a phone, every burst and trim shows whole, with no scrolling sideways" with test_tabs {
  set_time_limit(120s)
  tab = open_game()
  tab.resize(390, 800)
  load(tab, curlew_load)
  tab.click("Trim and sail 2 h")
  wait(30s)
  tab.click("Logbook")
  wait(1s)
  expect cells(tab)
    == [
      "1 | 45° | 16% | 3.1 s | Calm | 310 | 0",
      "2 | 45° | 61% | 4.5 s | Calm | 450 | 0",
      "3 | 45° | 16% | 3.1 s | Calm | 310 | 0",
      "4 | 45° | 58% | 4.5 s | Calm | 450 | 0",
      "Trimmed hold 3 | 1 hour",
      "Trimmed hold 1 | 1 hour",
    ].join(" | ")
  expect_all_in_view(tab, 390, 6)
}

test "in any window, the widest entries show whole" with test_tabs {
  set_time_limit(120s)
  tab = open_game()
  choose(tab, "Kittiwake, 0 stars")
  pour(tab, 30, 26, 45)
  work(tab, ["Strap hold 2", "Cut straps on hold 2"])

  // The sixth burst meets her strongest wind.
  for _ in 0..5 { pour(tab, 75, 100, 1) }
  tab.click("Logbook")
  for width in [320, 640, 767, 768, 1280] {
    tab.resize(width, 800)
    wait(1s)
    expect_all_in_view(tab, width, 8)
  }
}
