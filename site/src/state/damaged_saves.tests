import test_tabs { BrowserTab, css, open_blank_tab }
import ../helpers { first_logbook, play_at, score }

with test_tabs

const one_set_aside = "1 saved game couldn't be read, and has been set aside."
const all_set_aside = "Your saved games couldn't be read, and have been set aside."

const ninth_puzzle = `{"level":{"puzzle":9},"plays":[],"best_chain":3,"best_joy":9}`

// The old save, with the ninth puzzle between its two entries.
const with_ninth_puzzle: Text = first_logbook.replace("1453},", "1453},{ninth_puzzle},")

fn open_on(saved: Str?, address: Str) -> BrowserTab {
  tab = open_blank_tab()
  tab.store(:local, "muted", "true")
  tab.store(:local, "logbook", saved)
  tab.visit(address)
  tab
}

// Only those that are in a live region count, since a screen reader has to hear them.
fn notices(tab: BrowserTab) -> List<Text> { tab.texts(css("[aria-live] .toast > span")) }

test "an entry from a later version is set aside, and the games around it still open" {
  tab = open_on(with_ninth_puzzle, "/?beach=20270108")
  expect score(tab) == "7 1,453 0" and notices(tab) == [one_set_aside]
  tab.reload()
  expect notices(tab) == [one_set_aside]
  tab.visit("/?puzzle=3")
  expect score(tab) == "5 105 0" and tab.is_visible("Solved!")
}

test "the next save carries the readable games, keeps the old text, and ends the notice" {
  set_time_limit(120s)
  tab = open_on(with_ninth_puzzle, "/?beach=1")
  play_at(tab, 26)
  tab.reload()
  expect score(tab) == "4 64 23" and notices(tab).is_empty()
  tab.click("Beaches and puzzles")
  expect tab.texts(css("tbody tr")) == ["Beach 1 4 64 1", "January 8, 2027 7 1,453 24"]
  expect tab.texts(css(".solved b")) == ["3. Across town"]
  expect tab.stored(:local, "logbook.unread") == with_ninth_puzzle
}

test "an entry with one part that can't be read counts as never played" {
  set_time_limit(120s)
  off_the_beach = `{"level":{"beach":5},"plays":[{"card":0,"cell":52}],"best_chain":3,"best_joy":9}`
  saved = with_ninth_puzzle.replace(`"visits":[`, `"visits":[` + off_the_beach + ",")
  tab = open_on(saved, "/?beach=5")
  expect score(tab) == "0 0 24"
  expect notices(tab) == ["2 saved games couldn't be read, and have been set aside."]
  tab.click("Beaches and puzzles")
  expect tab.texts(css("tbody tr")) == ["January 8, 2027 7 1,453 24"]
}

test "text that isn't a list of entries is set aside whole, and play goes on" {
  saved = each("[not a logbook", "", `{"games":[]}`, `{"visits":7}`, first_logbook[..200])
  tab = open_on(saved, "/?beach=1")
  expect score(tab) == "0 0 24" and notices(tab) == [all_set_aside]
  play_at(tab, 26)
  expect score(tab) == "4 64 23"
  tab.reload()
  expect score(tab) == "4 64 23" and notices(tab).is_empty()
  expect tab.stored(:local, "logbook.unread") == saved
}

test "there's no notice for a save that can be read, even if a play in it isn't allowed" {
  on_a_rock = `{"visits":[{"level":{"beach":1},"plays":[{"card":0,"cell":36}]}]}`
  saves: List<Text?> = [none, first_logbook, on_a_rock, `{"visits":[]}`]
  tab = open_on(saves[each(0..saves.size)], "/?beach=1")
  expect score(tab) == "0 0 24" and notices(tab).is_empty()
  play_at(tab, 26)
  expect tab.stored(:local, "logbook.unread") is none
}
