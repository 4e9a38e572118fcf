import test_tabs { BrowserTab, wait }
import ./playing { load_marigold, open_game }

with test_tabs

test "a reload asks before it throws away a loaded ship" {
  tab = open_game()
  load_marigold(tab)
  tab.reload()
  expect tab.browser_messages() == ["Leave site?"]
}
