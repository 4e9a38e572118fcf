import ./fleet

table Nonsense | text: Str {
  too_many     | "4"
  negative     | "-1"
  huge         | "99999999999999999999"
  fraction     | "1.5"
  word         | `"three"`
  null         | "null"
  record       | `{"stars":2}`
}

type Entry = missing | sound(Stars) | damaged(Nonsense)

test "each best that can be read is kept, whatever the others hold" (entries: [Entry; 7]) {
  expect entries.size == fleet.jobs.size
  var members = List<Text>()
  for i, entry in entries {
    match entry {
      :missing => continue
      :sound(stars) => members.push("\"{fleet.jobs[i].name}\":{stars}")
      :damaged(nonsense) => members.push("\"{fleet.jobs[i].name}\":{nonsense.text}")
    }
  }

  progress = Progress.parse(`{"best":{` + members.join(",") + `}}`)
  for i, entry in entries {
    expect progress?.stars(fleet.jobs[i].name) == if entry is :sound(stars) { stars } else { 0 }
  }
}

expect Progress.parse(`{"best":{"Puffin":1,"Heron":99999999999999999999}}`)?.stars("Puffin") == 1
expect Progress.parse(each("", "[]", `{"best":3}`, `{"best":{"Puffin":1`)) is none
