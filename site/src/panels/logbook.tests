import test_tabs { css }
import ../playing { open_game, pour }

test "the logbook lists each burst with what became of it" with test_tabs {
  tab = open_game()
  tab.click("Logbook")
  expect tab.is_visible("Nothing has been poured yet.")
  tab.click("Close")
  pour(tab, 30, 41, 25)
  pour(tab, 45, 100, 4)
  tab.click("Logbook")
  expect tab.bounding_box(css("th:last-child")).x < tab.bounding_box("Close").x
  rows = tab.texts(css(".logbook td")).filter(text => not text.is_empty()).join(" | ")
  expect rows == "1 | 30° | 41% | 2.5 s | Calm | 250 | 0 | 2 | 45° | 100% | 0.4 s | Calm | 0 | 40"
}

test "each burst is listed with the wind that it met" with test_tabs {
  tab = open_game()
  tab.click(css("#fleet"))
  tab.click("Empress, 0 stars")
  for _ in 0..2 { pour(tab, 45, 45, 1) }
  tab.click("Logbook")
  expect tab.texts(css(".logbook td:nth-child(5)")) == ["← 4 kn", "5 kn →"]
}
