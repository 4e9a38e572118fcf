import test_tabs { BrowserTab, css, wait }
import ../playing { aim, load_marigold, numbers, open_game }

with test_tabs

test "the spout points along its arc, which ends where the grain would land" {
  tab = open_game()
  aim(tab, 30, 100, 10)
  expect numbers(tab, ".spout", "transform") == [-435.0, -240.0, -30.0]

  // Grain that rises at 8 m/s from 8 m up falls for 2.33 s, and crosses 32.3 m to x = 17.8.
  end = numbers(tab, ".guide .end", "transform")
  expect end[0].is_near(17.8 * 30.0, 4.0) and end[1].is_near(0.0, 4.0)
}

// The height of the water that's drawn at x = 0, in meters.
fn water_amidships(tab: BrowserTab) -> F64 {
  points = numbers(tab, ".waterline", "d").chunks(2)
  middle = points.first_where(point => point[0] == 0.0) else panic("no point is amidships")
  -middle[1] / 30.0
}

test "the swell rolls the ship one way and then the other, past the outline of its stow" {
  tab = open_game()
  load_marigold(tab)
  tab.click("Declare her ready")
  stow = numbers(tab, ".stow-line:last-of-type", "d")
  wait(5s)
  expect numbers(tab, ".ship", "transform")[2] < -8.0
  wait(1750ms)
  expect water_amidships(tab).is_near(2.8, 0.1)
  wait(2s)
  expect numbers(tab, ".ship", "transform")[2] > 8.0
  expect numbers(tab, ".stow-line:last-of-type", "d") == stow
}
