import test_tabs { BrowserTab, css, wait }
import ./playing { load_marigold, open_game }

with test_tabs

fn shown_total(tab: BrowserTab) -> Text { tab.texts(css(".total")).join("") }

fn win_marigold(tab: BrowserTab) {
  load_marigold(tab)
  tab.click("Declare her ready")
  wait(25s)
}

test "one saved best that makes no sense doesn't cost the others, even after the next save" {
  tab = open_game()
  tab.store(:local, "grain-ship", `{"best":{"Puffin":3,"Heron":7,"Empress":2}}`)
  tab.reload()
  expect shown_total(tab) == "★ 5/18"
  win_marigold(tab)
  expect tab.stored(:local, "grain-ship") == `{"best":{"Puffin":3,"Empress":2,"Marigold":3}}`
}

table Nonsense | text: Str {
  too_many     | "4"
  negative     | "-1"
  huge         | "99999999999999999999"
  fraction     | "1.5"
  word         | `"three"`
  null         | "null"
  record       | `{"stars":2}`
}

type Entry = missing | sound(Stars) | damaged(Nonsense)

test "each best that can be read is shown, whatever the others hold" (entries: [Entry; 6]) {
  var members = List<Text>(), expected = 0
  for i, entry in entries {
    match entry {
      :missing => continue
      :damaged(nonsense) => members.push("\"{fleet.jobs[i].name}\":{nonsense.text}")
      :sound(stars) => {
        members.push("\"{fleet.jobs[i].name}\":{stars}")
        expected += stars
      }
    }
  }

  tab = open_game()
  tab.store(:local, "grain-ship", `{"best":{` + members.join(",") + `}}`)
  expect shown_total(tab) == "★ {expected}/18"
}
