import test_tabs { BrowserTab, css, wait }
import ../playing {
  choose, load, load_marigold, numbers, open_game, pour, pour_all, sail, shares, tally, work,
}
import ../rules/recordings { curlew_load, meg_load }

with test_tabs

test "stars are kept, and a worse try doesn't take them away" {
  set_time_limit(120s)
  tab = open_game()
  load_marigold(tab)
  sail(tab)
  tab.click("Next ship")
  expect tab.is_visible("Deliver 1,340 measures") and tab.is_visible("★ 3/21")
  tab.reload()
  expect tab.is_visible("Deliver 1,340 measures")

  choose(tab, "Marigold, 3 stars")
  pour(tab, 45, 100, 11)
  load_marigold(tab)
  sail(tab)
  expect tab.count(css(".earned")) == 2 and tab.is_visible("★ 3/21")
}

test "two tabs that sail at once keep each other's stars" {
  set_time_limit(120s)
  (first, second) = (open_game(), open_game())
  load_marigold(first)
  load(second, meg_load)
  first.click("Declare her ready")
  sail(second)
  expect first.is_visible("★ 6/21") and second.is_visible("★ 6/21")

  // This is what the list holds if the second tab saved it without seeing the first one's stars.
  first.store(:local, "grain-ship", `{"best":{"Crooked Meg":3}}`)
  first.reload()
  expect first.is_visible("★ 6/21") and first.stored_keys(:unsent).size == 2
}

test "stars from an earlier visit are read, and a better try raises just its own ship's" {
  tab = open_game()
  tab.store(:local, "grain-ship", `{"best":{"Marigold":1,"Heron":2}}`)
  tab.reload()
  expect tab.is_visible("★ 3/21")
  choose(tab, "Marigold, 1 star")
  load_marigold(tab)
  sail(tab)
  expect tab.stored(:local, "grain-ship") == `{"best":{"Marigold":3,"Heron":2}}`
}

test "giving up at sea earns nothing, but arriving while the question is open does" {
  set_time_limit(120s)
  tab = open_game()
  for (pause, total) in [(5s, "★ 0/21"), (25s, "★ 3/21")] {
    load_marigold(tab)
    tab.click("Declare her ready")
    tab.click("Start over")
    wait(pause)
    tab.click("Give up")
    wait(25s)
    expect tab.is_visible(total) and tally(tab) == ["0", "0", "2,000"]
  }
}

test "saved stars that make no sense are ignored" {
  tab = open_game()
  tab.store(:local, "grain-ship", `{"best": {"Marigold": 7}}`)
  tab.reload()
  expect tab.is_visible("★ 0/21")
  choose(tab, "Marigold, 0 stars")
}

test "changing ships part way through a load asks first" {
  tab = open_game()
  pour(tab, 45, 45, 10)
  choose(tab, "Empress, 0 stars")
  tab.click("Carry on")
  expect tally(tab) == ["100", "0", "1,900"]
  choose(tab, "Empress, 0 stars")
  tab.click("Give up")
  expect tally(tab) == ["0", "0", "2,800"] and tab.count(css(".heap")) == 5
  choose(tab, "Marigold, 0 stars")
  expect tab.count(css(".heap")) == 3
}

test "the wind that's shown is the one that the next burst meets" {
  tab = open_game()
  choose(tab, "Kittiwake, 0 stars")
  expect tab.texts(css(".wind")) == ["Wind 6 kn →"]
  tab.click("Pour 200")
  wait(1s)
  expect tab.texts(css(".wind")) == ["Wind 6 kn →"]
  wait(10s)
  pour(tab, 45, 45, 1)
  expect tab.texts(css(".wind")) == ["Wind ← 5 kn"]

  // The sock hangs down, so a clockwise turn swings it to the left.
  expect numbers(tab, ".sock", "style") == [50.0]
}

test "a player who has finished the six ships keeps their stars, and can win the Curlew's" {
  tab = open_game()
  tab.store(
    :local,
    "grain-ship",
    `{"best":{"Marigold":3,"Puffin":3,"Crooked Meg":3,"Kittiwake":3,"Heron":3,"Empress":3}}`,
  )
  tab.reload()
  expect tab.texts(css(".ship-name")) == ["Curlew"] and tab.is_visible("★ 18/21")
  pour_all(tab, curlew_load.bursts)
  work(tab, ["Strap hold 1", "Trim hold 3"])
  sail(tab)
  expect shares(tab)[..2] == ["0", "0"] and tab.count(css(".earned")) == 3
  expect tab.is_visible("The whole fleet has sailed, for 21 stars.") and tab.is_visible("★ 21/21")
}
