import json
import test_tabs { css }
import ../helpers { cell_at, expect_to_show, notices, open_muted, play_at, rows, score }
import ../rules/game { Play }
import ../rules/logbook { Logbook, Visit }
import ../samples {
  all_set_aside, beach_1, day_after, january_8, not_a_logbook, old_save, one_set_aside,
}

with test_tabs

const ninth_puzzle = `{"level":{"puzzle":9},"plays":[],"best_chain":3,"best_joy":9}`

// The old save, with the ninth puzzle between its two entries.
const with_ninth_puzzle: Text = old_save.replace("1453},", "1453},{ninth_puzzle},")

test "an entry from a later version is set aside, and the games around it still open" {
  tab = open_muted("/?beach=20270108", saved: with_ninth_puzzle)
  expect score(tab) == "7 1,453 0" and notices(tab) == [one_set_aside]
  tab.reload()
  expect notices(tab) == [one_set_aside]
  tab.visit("/?puzzle=3")
  expect score(tab) == "5 105 0" and tab.is_visible("Solved!")
}

test "the next save carries the readable games, keeps the old text, and ends the notice" {
  set_time_limit(120s)
  tab = open_muted("/?beach=1", saved: with_ninth_puzzle)
  play_at(tab, cell_at(4, 5))
  tab.reload()
  expect score(tab) == "4 64 23" and notices(tab).is_empty()
  expect rows(tab) == [beach_1, january_8]
  expect tab.texts(css(".solved b")) == ["3. Across town"]
  expect tab.stored(:local, "logbook.unread") == with_ninth_puzzle
}

test "an entry with one part that can't be read counts as never played" {
  set_time_limit(120s)
  off_the_beach = `{"level":{"beach":5},"plays":[{"card":0,"cell":52}],"best_chain":3,"best_joy":9}`
  saved = with_ninth_puzzle.replace(`"visits":[`, `"visits":[` + off_the_beach + ",")
  tab = open_muted("/?beach=5", saved: saved)
  expect score(tab) == "0 0 24"
  expect notices(tab) == ["2 saved games couldn't be read, and have been set aside."]
  expect rows(tab) == [january_8]
}

test "text that isn't a list of entries is set aside whole, and play goes on" {
  saved = each(not_a_logbook, "", `{"games":[]}`, `{"visits":7}`, old_save[..200])
  tab = open_muted("/?beach=1", saved: saved)
  expect score(tab) == "0 0 24" and notices(tab) == [all_set_aside]
  play_at(tab, cell_at(4, 5))
  expect score(tab) == "4 64 23"
  tab.reload()
  expect score(tab) == "4 64 23" and notices(tab).is_empty()
  expect tab.stored(:local, "logbook.unread") == saved
}

test "a damaged save, or an address that names no level, gives a fresh beach" {
  tab = open_muted(each("/", "/?puzzle=9", "/?beach=-1", "/?beach=crab"), saved: not_a_logbook)
  expect score(tab) == "0 0 24"
}

test "a damaged save doesn't stop the next turn from being saved" {
  on_a_rock = Logbook {
    visits: [Visit { level: :beach(1), plays: [Play { card: 0, cell: cell_at(5, 7) }] }],
  }

  tab = open_muted("/?beach=1")
  tab.store(:local, "logbook", each(not_a_logbook, json.encode(on_a_rock)))
  play_at(tab, cell_at(4, 5))
  tab.reload()
  expect_to_show(tab, day_after([cell_at(4, 5)]))
}

test "there's no notice for a save that can be read, even if a play in it isn't allowed" {
  on_a_rock = `{"visits":[{"level":{"beach":1},"plays":[{"card":0,"cell":36}]}]}`
  saves: List<Text?> = [none, old_save, on_a_rock, `{"visits":[]}`]
  tab = open_muted("/?beach=1", saved: saves[each(0..saves.size)])
  expect score(tab) == "0 0 24" and notices(tab).is_empty()
  play_at(tab, cell_at(4, 5))
  expect tab.stored(:local, "logbook.unread") is none
}

// Each is an edit that spoils one part of an entry.
table Flaw           | sound: Str       | spoiled: Str {
  later_puzzle       | `"beach":`       | `"puzzle":9`
  later_kind         | `"beach"`        | `"cove"`
  no_level           | `"level"`        | `"place"`
  cell_off_the_beach | `"cell":0`       | `"cell":52`
  negative_card      | `"card":0`       | `"card":-1`
  text_for_a_number  | `"best_chain":3` | `"best_chain":"3"`
  endless_joy        | `"best_joy":9`   | `"best_joy":1e999`
  repeated_name      | `"best_joy":9`   | `"best_joy":9,"best_joy":9`
}

// An entry for each of the beaches 1, 2 and so on.
type Flaws = List<Flaw?> where 1 <= it.size <= 4

fn entry(beach: Int, flaw: Flaw?) -> Text {
  text = `{"level":{"beach":?},"plays":[{"card":0,"cell":0}],"best_chain":3,"best_joy":9}`.replace(
    "?",
    "{beach}",
  )
  if flaw is some(edit_made) { text.replace(edit_made.sound, edit_made.spoiled) } else { text }
}

fn logbook_of(entries: [Text]) -> Text { `{"visits":[` + entries.join(",") + "]}" }

// A tab may open on a save, or be open on an older one when another tab writes it.
type Arrival = at_opening | heard | unheard

test "whichever entries are damaged, the page goes on as if they alone had never been there" (
  flaws: Flaws,
  arrival: Arrival,
  was_damaged_before: Bool,
) {
  set_time_limit(120s)
  var entries = List<Text>(), sound_entries = List<Text>()
  for i, flaw in flaws {
    entries.push(entry(i + 1, flaw))
    if flaw is none { sound_entries.push(entry(i + 1, none)) }
  }

  (saved, lost) = (logbook_of(entries), entries.size - sound_entries.size)
  older = logbook_of([entry(7, none), entry(8, if was_damaged_before { :no_level } else { none })])
  tab = open_muted("/?beach=1", saved: if arrival == :at_opening { saved } else { older })
  twin = open_muted("/?beach=1", saved: logbook_of(sound_entries), browser: "twin")
  if arrival == :at_opening {
    expect notices(tab) == match lost {
      0 => []
      1 => [one_set_aside]
      else => ["{lost} saved games couldn't be read, and have been set aside."]
    }
  } else {
    tab.store(:local, "logbook", saved, is_heard: arrival == :heard)
  }

  // A tab that's behind on the open game spends its first click on catching up.
  if arrival == :unheard and flaws[0] is none { play_at(tab, cell_at(6, 8)) }
  if arrival != :unheard { expect score(tab) == score(twin) }
  for either in [tab, twin] { play_at(either, cell_at(6, 8)) }
  expect tab.stored(:local, "logbook") == twin.stored(:local, "logbook")
  expect tab.stored(:local, "logbook.unread") == if lost > 0 { some(saved) } else { none }
}

test "each new damage is set aside, and costs none of the texts that were kept before" {
  tab = open_muted("/?beach=1", saved: "first")
  for text in ["second", "third", "third"] {
    play_at(tab, cell_at(4, 5))
    tab.store(:local, "logbook", text)
    expect score(tab) == "0 0 24" and notices(tab) == [all_set_aside]
  }

  play_at(tab, cell_at(4, 5))
  keys = tab.stored_keys(:local).filter(key => key.starts_with("logbook.unread"))
  expect keys.filter_map(key => tab.stored(:local, key)) == ["third", "first", "second"]
  tab.reload()
  expect score(tab) == "4 64 23"
}

test "two tabs that opened on a damaged save take turns, and both drop the notice" {
  tab = open_muted("/?beach=1", saved: with_ninth_puzzle)
  other = open_muted("/?beach=1")
  expect notices(other) == [one_set_aside]
  play_at(tab, cell_at(4, 5))
  expect notices(other).is_empty()
  play_at(other, cell_at(6, 8))
  expect score(tab) == "4 64 22" and tab.stored(:local, "logbook.unread") == with_ninth_puzzle
  other.visit("/?puzzle=3")
  expect other.is_visible("Solved!")
}

test "a readable game that a damaged save brings to an open tab is carried into the next save" {
  tab = open_muted("/?beach=1", saved: logbook_of([entry(2, none)]))
  tab.store(:local, "logbook", with_ninth_puzzle, is_heard: each(true, false))
  play_at(tab, cell_at(4, 5))
  tab.visit("/?beach=20270108")
  expect score(tab) == "7 1,453 0"
}

test "a misnamed field counts as empty with no notice, and the text that had it is kept" {
  misnamed = old_save.replace(`"best_chain":7`, `"best_chaim":7`)
  tab = open_muted("/?beach=1", saved: misnamed)
  expect notices(tab).is_empty() and rows(tab) == ["January 8, 2027 ☆☆☆ 0 1,453 24 0 Remove"]
  tab.click("Close")
  play_at(tab, cell_at(4, 5))
  expect tab.stored(:local, "logbook.replaced") == misnamed
  expect tab.stored(:local, "logbook.unread") is none
}
