import test_tabs { BrowserTab, css, wait }
import ./playing {
  choose, load, load_marigold, open_game, pour, pour_all, sail, shares, tally, work,
}
import ./rules/recordings { curlew_load, meg_load }

with test_tabs

fn shown_total(tab: BrowserTab) -> Text { tab.texts(css(".total")).join("") }

fn win_marigold(tab: BrowserTab) {
  load_marigold(tab)
  sail(tab)
}

test "stars are kept, and a worse try doesn't take them away" {
  set_time_limit(120s)
  tab = open_game()
  win_marigold(tab)
  tab.click("Next ship")
  expect tab.is_visible("Deliver 1,340 measures") and tab.is_visible("★ 3/21")
  tab.reload()
  expect tab.is_visible("Deliver 1,340 measures")

  choose(tab, "Marigold, 3 stars")
  pour(tab, 45, 100, 11)
  win_marigold(tab)
  expect tab.count(css(".earned")) == 2 and tab.is_visible("★ 3/21")
}

test "two tabs that sail at once keep each other's stars" {
  set_time_limit(120s)
  (first, second) = (open_game(), open_game())
  load_marigold(first)
  load(second, meg_load)
  first.click("Declare her ready")
  sail(second)
  expect first.is_visible("★ 6/21") and second.is_visible("★ 6/21")

  // This is what the list holds if the second tab saved it without seeing the first one's stars.
  first.store(:local, "grain-ship", `{"best":{"Crooked Meg":3}}`)
  first.reload()
  expect first.is_visible("★ 6/21") and first.stored_keys(:unsent).size == 2
}

test "stars from an earlier visit are read, and a better try raises just its own ship's" {
  tab = open_game()
  tab.store(:local, "grain-ship", `{"best":{"Marigold":1,"Heron":2}}`)
  tab.reload()
  expect tab.is_visible("★ 3/21")
  choose(tab, "Marigold, 1 star")
  win_marigold(tab)
  expect tab.stored(:local, "grain-ship") == `{"best":{"Marigold":3,"Heron":2}}`
}

test "giving up at sea earns nothing, but arriving while the question is open does" {
  set_time_limit(120s)
  tab = open_game()
  for (pause, total) in [(5s, "★ 0/21"), (25s, "★ 3/21")] {
    load_marigold(tab)
    tab.click("Declare her ready")
    tab.click("Start over")
    wait(pause)
    tab.click("Give up")
    wait(25s)
    expect tab.is_visible(total) and tally(tab) == ["0", "0", "2,000"]
  }
}

test "saved stars that make no sense are ignored" {
  tab = open_game()
  tab.store(:local, "grain-ship", `{"best": {"Marigold": 7}}`)
  tab.reload()
  expect tab.is_visible("★ 0/21")
  choose(tab, "Marigold, 0 stars")
}

test "one saved best that makes no sense doesn't cost the others, even after the next save" {
  tab = open_game()
  tab.store(:local, "grain-ship", `{"best":{"Puffin":3,"Heron":7,"Empress":2}}`)
  tab.reload()
  expect shown_total(tab) == "★ 5/21"
  win_marigold(tab)
  expect tab.stored(:local, "grain-ship") == `{"best":{"Puffin":3,"Empress":2,"Marigold":3}}`
}

// A browser has no lock on this key, so the other tab's save was made without seeing ours.
test "stars outlast another tab's save in the same instant" {
  tab = open_game()
  win_marigold(tab)
  tab.store(:local, "grain-ship", `{"best":{"Heron":2}}`)
  tab.reload()
  expect shown_total(tab) == "★ 5/21"
}

// A crash puts back an older text or none, and another tab or another version may leave any.
test "whatever becomes of the list of bests, a ship keeps the most stars that she has earned" {
  set_time_limit(120s)
  tab = open_game()
  win_marigold(tab)
  for text in [none, some(""), `{"best":{"Mari`, `{"best":{}}`, `{"best":{"Marigold":1}}`] {
    for is_heard in [true, false] {
      tab.store(:local, "grain-ship", text, is_heard: is_heard)
      expect shown_total(tab) == "★ 3/21"
      tab.reload()
      expect shown_total(tab) == "★ 3/21"
    }
  }

  // Two stars are more than the list now has, but fewer than she has earned.
  choose(tab, "Marigold, 3 stars")
  pour(tab, 45, 100, 11)
  win_marigold(tab)
  expect tab.count(css(".earned")) == 2
  tab.reload()
  expect shown_total(tab) == "★ 3/21" and tab.is_visible("Deliver 1,340 measures")
}

test "a tab that's already open hears of an award, and passes over one that it can't read" {
  (playing_tab, idle_tab) = (open_game(), open_game())
  idle_tab.store(:unsent, "grain-ship-award/Heron/3", `{"ship_name":"Heron","stars":7}`)
  win_marigold(playing_tab)
  idle_tab.store(:local, "grain-ship", none)
  expect shown_total(idle_tab) == "★ 3/21"
  expect idle_tab.stored(:unsent, "grain-ship-award/Marigold/3")
    == `{"ship_name":"Marigold","stars":3}`
}

test "a player who has finished the six ships keeps their stars, and can win the Curlew's" {
  tab = open_game()
  tab.store(
    :local,
    "grain-ship",
    `{"best":{"Marigold":3,"Puffin":3,"Crooked Meg":3,"Kittiwake":3,"Heron":3,"Empress":3}}`,
  )
  tab.reload()
  expect tab.texts(css(".ship-name")) == ["Curlew"] and tab.is_visible("★ 18/21")
  pour_all(tab, curlew_load.bursts)
  work(tab, ["Strap hold 1", "Trim hold 3"])
  sail(tab)
  expect shares(tab)[..2] == ["0", "0"] and tab.count(css(".earned")) == 3
  expect tab.is_visible("The whole fleet has sailed, for 21 stars.") and tab.is_visible("★ 21/21")
}
