import test_tabs { css, wait }
import ./playing { load, load_marigold, open_game, pour, sail }
import ./rules/recordings { sinking_load }

test "muting part way through upsets nothing, and is remembered" with test_tabs {
  set_time_limit(120s)
  tab = open_game()
  tab.click("Mute")
  pour(tab, 45, 100, 1)
  tab.click("Mute")
  tab.click("Mute")
  load_marigold(tab)
  sail(tab)
  expect tab.is_visible("The cargo held") and tab.attribute("Mute", "aria-pressed") == "false"
  tab.click("Mute")
  tab.reload()
  expect tab.attribute("Mute", "aria-pressed") == "true"
}

type Silence {}

Silence is Sounds {
  fn play(self, _sound: Sound) {}
}

fn heard() -> List<Sound> { Sounds.play.calls.map(call => call.args.sound) }

test "each part of a voyage has its sound, unless it's muted" with test_tabs, Sounds = Silence {} {
  tab = open_game()
  load_marigold(tab)
  expect heard().is_empty()

  // Spilling this much leaves her two stars.
  tab.click("Mute")
  pour(tab, 45, 100, 11)
  hisses = heard()
  expect hisses.size >= 5 and hisses.all(sound => sound == :hiss)
  sail(tab)
  expect heard() == hisses + [:horn, :swell, :chime(0), :chime(1)]
}

test "the spout doesn't go on hissing in a hidden tab" with test_tabs, Sounds = Silence {} {
  tab = open_game()
  tab.click("Mute")
  tab.click("Pour 200")
  wait(1s)
  tab.hide()
  so_far = heard().size
  wait(1m)
  expect so_far > 0 and heard().size == so_far
}

test "whenever the tab is hidden, the sound waits for it" with test_tabs, Sounds = Silence {} {
  set_time_limit(120s)
  tab = open_game()
  tab.click("Mute")
  away_at = each(0..12) * 2
  for second in 0..28 {
    if second == 0 { tab.click("Pour 200") }
    if second == 10 {
      for button in ["Declare her ready", "Sail anyway"] { tab.click(button) }
    }

    if second == away_at {
      tab.hide()
      so_far = heard().size
      wait(10s)
      expect heard().size == so_far
      tab.show()
    }

    wait(1s)
  }

  expect heard().count(sound => sound == :hiss) >= 10
  expect heard().filter(sound => sound != :hiss) == [:horn, :swell]
}

test "a ship that sinks is heard to flood" with test_tabs, Sounds = Silence {} {
  tab = open_game()
  tab.click("Mute")
  load(tab, sinking_load)
  expect heard().filter(sound => sound != :hiss) == [:flood]
}
