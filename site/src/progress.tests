import test_tabs { BrowserTab, css, wait }
import ./playing { choose, load_marigold, open_game, pour, sail }

with test_tabs

fn shown_total(tab: BrowserTab) -> Text { tab.texts(css(".total")).join("") }

fn win_marigold(tab: BrowserTab) {
  load_marigold(tab)
  sail(tab)
}

test "one saved best that makes no sense doesn't cost the others, even after the next save" {
  tab = open_game()
  tab.store(:local, "grain-ship", `{"best":{"Puffin":3,"Heron":7,"Empress":2}}`)
  tab.reload()
  expect shown_total(tab) == "★ 5/21"
  win_marigold(tab)
  expect tab.stored(:local, "grain-ship") == `{"best":{"Puffin":3,"Empress":2,"Marigold":3}}`
}

// A browser has no lock on this key, so the other tab's save was made without seeing ours.
test "stars outlast another tab's save in the same instant" {
  tab = open_game()
  win_marigold(tab)
  tab.store(:local, "grain-ship", `{"best":{"Heron":2}}`)
  tab.reload()
  expect shown_total(tab) == "★ 5/21"
}

// A crash puts back an older text or none, and another tab or another version may leave any.
test "whatever becomes of the list of bests, a ship keeps the most stars that she has earned" {
  set_time_limit(120s)
  tab = open_game()
  win_marigold(tab)
  for text in [none, some(""), `{"best":{"Mari`, `{"best":{}}`, `{"best":{"Marigold":1}}`] {
    for is_heard in [true, false] {
      tab.store(:local, "grain-ship", text, is_heard: is_heard)
      expect shown_total(tab) == "★ 3/21"
      tab.reload()
      expect shown_total(tab) == "★ 3/21"
    }
  }

  // Two stars are more than the list now has, but fewer than she has earned.
  choose(tab, "Marigold, 3 stars")
  pour(tab, 45, 100, 11)
  win_marigold(tab)
  expect tab.count(css(".earned")) == 2
  tab.reload()
  expect shown_total(tab) == "★ 3/21" and tab.is_visible("Deliver 1,340 measures")
}

test "a tab that's already open hears of an award, and passes over one that it can't read" {
  (playing_tab, idle_tab) = (open_game(), open_game())
  idle_tab.store(:unsent, "grain-ship-award/Heron/3", `{"ship_name":"Heron","stars":7}`)
  win_marigold(playing_tab)
  idle_tab.store(:local, "grain-ship", none)
  expect shown_total(idle_tab) == "★ 3/21"
  expect idle_tab.stored(:unsent, "grain-ship-award/Marigold/3")
    == `{"ship_name":"Marigold","stars":3}`
}
