import test_tabs { BrowserTab, css, wait }
import ../playing { aim, choose, load_marigold, numbers, open_game, pour, work }

with test_tabs

test "the spout points along its arc, which ends where the grain would land" {
  tab = open_game()
  aim(tab, 30, 100, 10)
  expect numbers(tab, ".spout", "transform") == [-435.0, -240.0, -30.0]

  // Grain that rises at 8 m/s from 8 m up falls for 2.33 s, and crosses 32.3 m to x = 17.8.
  end = numbers(tab, ".guide .end", "transform")
  expect end[0].is_near(17.8 * 30.0, 4.0) and end[1].is_near(0.0, 4.0)
}

// The height of the water that's drawn at x = 0, in meters.
fn water_amidships(tab: BrowserTab) -> F64 {
  points = numbers(tab, ".waterline", "d").chunks(2)
  middle = points.first_where(point => point[0] == 0.0) else panic("no point is amidships")
  -middle[1] / 30.0
}

test "the swell rolls the ship one way and then the other, past the outline of its stow" {
  tab = open_game()
  load_marigold(tab)
  tab.click("Declare her ready")
  stow = numbers(tab, ".stow-line:last-of-type", "d")
  wait(5s)
  expect numbers(tab, ".ship", "transform")[2] < -8.0
  wait(1750ms)
  expect water_amidships(tab).is_near(2.8, 0.1)
  wait(2s)
  expect numbers(tab, ".ship", "transform")[2] > 8.0
  expect numbers(tab, ".stow-line:last-of-type", "d") == stow
}

test "strapped grain is drawn under a tarpaulin and a shut hatch, and stays put at sea" {
  tab = open_game()
  load_marigold(tab)
  work(tab, ["Strap hold 2"])
  expect (tab.count(css(".tarpaulin")), tab.count(css(".strap")), tab.count(css(".cover")))
    == (1, 4, 1)

  // The 400 measures are 2.5 m deep, on a floor that's 0.7 m up. The hold is 2 m to either side.
  expect numbers(tab, ".tarpaulin", "d")[..2] == [-60.0, -96.0]

  // The arc ends on the hatch, whose rim is 5.3 m above a keel that's 3.1 m down.
  expect numbers(tab, ".guide.misses .end", "transform")[1].is_near(-66.0, 4.0)

  drawn = numbers(tab, ".heap:nth-child(2) path:first-child", "d")
  tab.click("Declare her ready")
  for _ in 0..6 {
    wait(2s)
    expect numbers(tab, ".heap:nth-child(2) path:first-child", "d") == drawn
  }

  expect tab.count(css(".cover")) == 3 and tab.count(css(".stow-line")) == 2
}

test "cutting the straps uncovers the grain and opens the hatch" {
  tab = open_game()
  load_marigold(tab)
  work(tab, ["Strap hold 2", "Cut straps on hold 2"])
  expect tab.count(css(".tarpaulin, .strap, .cover, .guide.misses")) == 0
}

test "the ship is drawn over the sea's tint and waterline, so that neither crosses her holds" {
  tab = open_game()
  expect tab.count(css(".tint, .waterline")) == 2
  expect tab.count(css(".tint ~ .waterline ~ .ship .topsides")) == 1
}

test "the wind that's shown is the one that the next burst meets" {
  tab = open_game()
  choose(tab, "Kittiwake, 0 stars")
  expect tab.texts(css(".wind")) == ["Wind 6 kn →"]
  tab.click("Pour 200")
  wait(1s)
  expect tab.texts(css(".wind")) == ["Wind 6 kn →"]
  wait(10s)
  pour(tab, 45, 45, 1)
  expect tab.texts(css(".wind")) == ["Wind ← 5 kn"]

  // The sock hangs down, so a clockwise turn swings it to the left.
  expect numbers(tab, ".sock", "style") == [50.0]
}
