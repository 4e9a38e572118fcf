import test_tabs { wait }
import ./playing { load_marigold, open_game, pour }

test "muting part way through upsets nothing, and is remembered" with test_tabs {
  set_time_limit(120s)
  tab = open_game()
  tab.click("Mute")
  pour(tab, 45, 100, 1)
  tab.click("Mute")
  tab.click("Mute")
  load_marigold(tab)
  tab.click("Declare her ready")
  wait(25s)
  expect tab.is_visible("The cargo held") and tab.attribute("Mute", "aria-pressed") == "false"
  tab.click("Mute")
  tab.reload()
  expect tab.attribute("Mute", "aria-pressed") == "true"
}
