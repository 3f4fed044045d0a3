const sound = `{"level":{"beach":1},"best_chain":3}`
const visit = Visit { level: :beach(1), best_chain: 3 }

fn between_sound_entries(entry: Str) -> Text { `{"visits":[` + "{sound},{entry},{sound}]}" }

test "any logbook that the page saves is read back whole" (logbook: Logbook) {
  text = json.encode(logbook)
  expect read_intact(text) == logbook and salvage(text) == Rescued { logbook }
}

test "any JSON at all in one entry's place leaves its neighbors alone" (sample: json.Sample) {
  text = between_sound_entries(sample.tree().json())
  Rescued { logbook, loss } = salvage(text)
  expect logbook.visits.first() == visit and logbook.visits.last() == visit
  expect loss == if logbook.visits.size == 3 { :nothing } else { :entries(1) }
  expect (read_intact(text) is none) == (loss != :nothing)
}

test "an entry that would trouble a parser is only one lost entry" {
  deep = "[".repeat(100_000) + "]".repeat(100_000)
  text = between_sound_entries(each("null", `"\ud800"`, `{"a":1,"a":2}`, "1e99999", deep))
  expect read_intact(text) is none
  expect salvage(text) == Rescued { logbook: Logbook { visits: [visit, visit] }, loss: :entries(1) }
}

test "a field that a later version has added isn't damage" {
  text = `{"version":2,"visits":[{"level":{"beach":1},"best_chain":3,"stars":0}]}`
  expect read_intact(text) == Logbook { visits: [visit] }
}

test "JSON with no list of entries is a loss of everything" {
  text = each("\{}", "null", "[]", `{"visits":null}`, `{"games":[]}`)
  expect read_intact(text) is none and salvage(text) == Rescued { loss: :everything }
}
