import test_tabs { BrowserTab, wait }
import ./playing { load_marigold, open_game }

with test_tabs

test "a reload asks before it throws away a loaded ship" {
  tab = open_game()
  load_marigold(tab)
  tab.reload()
  expect tab.browser_messages() == ["Leave site?"]
}

type Stage = untouched | aimed | pouring | loaded | at_sea | arrived | given_up

fn play_until(tab: BrowserTab, last: Stage) {
  for stage in Stage.all[..=Int(last)] {
    match stage {
      :untouched => continue
      :aimed => tab.type("Duration", "5")
      :pouring => tab.click("Pour 50")
      :loaded => wait(10s)
      :at_sea => for button in ["Declare her ready", "Sail anyway"] { tab.click(button) }
      :arrived => wait(25s)
      :given_up => for button in ["Load her again", "Pour 200", "Start over", "Give up"] {
        tab.click(button)
      }
    }
  }
}

test "each way to leave a load asks first, from its first burst until its result" {
  stage = Stage.all[each(0..Stage.all.size)]
  has_work_to_lose = stage is :pouring | :loaded | :at_sea
  tab = open_game()
  play_until(tab, stage)
  tab.click("Start over")
  expect tab.is_visible("Give up on this load?") == has_work_to_lose

  leaving = open_game()
  play_until(leaving, stage)
  leaving.reload()
  expect leaving.browser_messages().has("Leave site?") == has_work_to_lose
}
