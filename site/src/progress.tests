import test_tabs { BrowserTab, css, wait }
import ./playing { load_marigold, open_game }

with test_tabs

fn shown_total(tab: BrowserTab) -> Text { tab.texts(css(".total")).join("") }

fn win_marigold(tab: BrowserTab) {
  load_marigold(tab)
  tab.click("Declare her ready")
  wait(25s)
}

test "one saved best that makes no sense doesn't cost the others, even after the next save" {
  tab = open_game()
  tab.store(:local, "grain-ship", `{"best":{"Puffin":3,"Heron":7,"Empress":2}}`)
  tab.reload()
  expect shown_total(tab) == "★ 5/18"
  win_marigold(tab)
  expect tab.stored(:local, "grain-ship") == `{"best":{"Puffin":3,"Empress":2,"Marigold":3}}`
}

// A browser has no lock on this key, so the other tab's save was made without seeing ours.
test "stars outlast another tab's save in the same instant" {
  tab = open_game()
  win_marigold(tab)
  tab.store(:local, "grain-ship", `{"best":{"Heron":2}}`)
  tab.reload()
  expect shown_total(tab) == "★ 5/18"
}
