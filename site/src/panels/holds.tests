import test_tabs { BrowserTab, css }
import ../playing { numbers, open_game, pour, tally }

with test_tabs

// Measures the heap that's drawn in a hold. One measure covers 15 by 1.5 of the picture's units.
fn drawn_measures(tab: BrowserTab, hold: Int) -> F64 {
  var area = 0.0
  for part in 1..=2 {
    xy = numbers(tab, ".heap:nth-child({hold}) path:nth-child({part})", "d")
    for i in 0..xy.size by 2 {
      area += (xy[i] * xy[(i + 3) % xy.size] - xy[(i + 2) % xy.size] * xy[i + 1]) / 2.0
    }
  }

  area / 22.5
}

test "each hold shows what it has, in figures and in the picture" {
  tab = open_game()
  expect tab.is_disabled("Shovel out hold 1")
  pour(tab, 30, 41, 36)
  pour(tab, 30, 38, 36)
  pour(tab, 30, 15, 10)

  // A hold has 8 columns of 76 measures, and 6 of them have 16 more inside the hatch.
  expect tab.texts(css(".stowed")) == ["100", "704", "0"]
  expect tab.texts(css(".room")) == ["Room for 604", "Full", "Room for 704"]
  expect tab.texts(css(".aimed .stowed")) == ["100"]
  expect numbers(tab, ".aimed .gauge div", "style") == [14.0]
  expect tally(tab) == ["804", "16", "1,180"]
  for i, measures in [100.0, 704.0, 0.0] {
    expect drawn_measures(tab, i + 1).is_near(measures, 0.5)
  }

  tab.type("Force", "38")
  expect tab.is_visible("Hold 2 is full")
  tab.click("Shovel out hold 2")
  expect tab.texts(css(".stowed")) == ["100", "679", "0"]
}
