import test_tabs { css }
import ../playing { choose, open_game, pour, tally }

with test_tabs

test "changing ships part way through a load asks first" {
  tab = open_game()
  pour(tab, 45, 45, 10)
  choose(tab, "Empress, 0 stars")
  tab.click("Carry on")
  expect tally(tab) == ["100", "0", "1,900"]
  choose(tab, "Empress, 0 stars")
  tab.click("Give up")
  expect tally(tab) == ["0", "0", "2,800"] and tab.count(css(".heap")) == 5
  choose(tab, "Marigold, 0 stars")
  expect tab.count(css(".heap")) == 3
}
