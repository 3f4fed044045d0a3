import json
import test_tabs
import ../helpers {
  Screen, cell_at, notices, open_muted, play_at, play_unsaved, remove_beach, rows, score,
}
import ../rules/game { Play }
import ../rules/logbook { Logbook, Visit }
import ../samples {
  beach_1, beach_2, damaged_save, january_8, not_a_logbook, not_removed, not_saved, old_save,
  one_set_aside,
}

with test_tabs

// In a lower window, a damaged save's two notices would have to be dismissed to reach the list.
const tall_window = Screen { width: 1280, height: 1200 }

test "the game goes on when it can't be saved" {
  tab = open_muted("/?beach=1")
  tab.set_storage_full(true)
  play_at(tab, cell_at(4, 5))
  play_at(tab, cell_at(6, 8))
  expect score(tab) == "4 64 22"
}

test "nothing is saved over a damaged save until there's room to keep it" {
  tab = open_muted("/?beach=1", saved: damaged_save)
  tab.set_storage_full(true)
  for cell in [cell_at(4, 5), cell_at(6, 8)] { play_at(tab, cell) }
  expect score(tab) == "4 64 22" and tab.stored(:local, "logbook") == damaged_save
  expect notices(tab).sorted() == [one_set_aside, not_saved]
  tab.set_storage_full(false)
  tab.click("Undo")
  expect notices(tab).is_empty() and tab.stored(:local, "logbook.unread") == damaged_save
  tab.reload()
  expect score(tab) == "4 64 23"
  tab.visit("/?beach=20270108")
  expect score(tab) == "7 1,453 0"
}

test "with a damaged save, another tab's turn leaves this tab's unsaved turns and its warning" {
  set_time_limit(120s)
  tab = open_muted("/?beach=1", saved: damaged_save)
  play_unsaved(tab, [cell_at(4, 5), cell_at(6, 8)])
  other = open_muted("/?puzzle=1")
  play_at(other, cell_at(3, 2))
  expect score(tab) == "4 64 22" and tab.is_visible(not_saved)
  expect rows(tab) == ["Beach 1 ☆☆☆ 4 64 2 0 Remove", january_8]
  expect score(other) == "4 40 0"
  other.reload()
  expect score(other) == "4 40 0"
}

// The old save, with a turn on this beach too.
fn with_turn_on(beach: u32) -> Text {
  var logbook = json.decode<Logbook>(old_save)
  logbook.visits.push(Visit {
    level: :beach(beach),
    plays: [Play { card: 0, cell: cell_at(1, 1) }],
  })

  json.encode(logbook)
}

fn any_first_save() -> Text? {
  saves: List<Text?> = [none, old_save, damaged_save]
  saves[each(0..saves.size)]
}

test "whatever another tab saves, a tab keeps its unsaved turns, and saves nothing over that" {
  set_time_limit(120s)
  tab = open_muted("/?beach=1", saved: any_first_save())
  play_unsaved(tab, [cell_at(4, 5), cell_at(6, 8)])
  newer = match each("this beach", "another beach", "all removed", "new damage", "all damaged") {
    "this beach" => with_turn_on(1)
    "another beach" => with_turn_on(2)
    "all removed" => `{"visits":[]}`
    "new damage" => with_turn_on(1).replace("1453},", "1453},8,")
    else => not_a_logbook
  }

  tab.store(:local, "logbook", newer, is_heard: each(true, false))
  tab.store(:local, "logbook.unread", "the other tab's copy")
  expect score(tab) == "4 64 22" and tab.is_visible(not_saved)

  // Each of these looks for a newer save.
  tab.press("h")
  expect score(tab) == "4 64 22"
  tab.press("u")
  expect score(tab) == "4 64 23"
  play_at(tab, cell_at(6, 8))
  expect rows(tab)[0].starts_with("Beach 1 ") and score(tab) == "4 64 22"
  expect tab.stored(:local, "logbook") == newer
  expect tab.stored(:local, "logbook.unread") == "the other tab's copy"
}

test "unsaved turns outlast the logbook being cleared" {
  tab = open_muted("/?beach=1", saved: any_first_save())
  play_unsaved(tab, [cell_at(4, 5)])
  tab.store(:local, "logbook", none, is_heard: each(true, false))
  play_at(tab, cell_at(6, 8))
  expect score(tab) == "4 64 22"
}

test "a removal is saved along with turns that couldn't be, unless another tab has saved since" {
  set_time_limit(120s)
  tab = open_muted("/?beach=1", saved: old_save)
  tab.set_storage_full(true)
  play_at(tab, cell_at(4, 5))
  tab.set_storage_full(false)
  is_overtaken = each(true, false)
  if is_overtaken { play_at(open_muted("/?beach=2"), cell_at(5, 7)) }
  expect rows(tab) == [beach_1, january_8]
  remove_beach(tab, "January 8, 2027")
  expect notices(tab).has(not_removed) == is_overtaken
  expect rows(tab) == if is_overtaken { [beach_1, january_8] } else { [beach_1] }
  tab.reload()
  expect rows(tab) == if is_overtaken { [beach_2, january_8] } else { [beach_1] }
}

test "a removal that mends a damaged save also saves its turns, and the tab hears others again" {
  set_time_limit(120s)
  tab = open_muted("/?beach=1", saved: damaged_save, screen: tall_window)
  play_unsaved(tab, [cell_at(4, 5)])
  expect notices(tab).sorted() == [one_set_aside, not_saved]
  tab.click("Beaches and puzzles")
  remove_beach(tab, "January 8, 2027")
  expect notices(tab).is_empty() and not tab.is_visible(not_saved)
  expect tab.stored(:local, "logbook.unread") == damaged_save

  play_at(open_muted("/?beach=1"), cell_at(6, 8))
  expect score(tab) == "4 64 22"
  tab.reload()
  expect score(tab) == "4 64 22" and rows(tab) == ["Beach 1 ☆☆☆ 4 64 2 0 Remove"]
}

test "a tab with an unsaved turn can't remove a beach that another has since played" {
  set_time_limit(120s)
  tab = open_muted("/?beach=2", saved: old_save)
  tab.press("h")
  tab.visit("/?beach=1")
  play_unsaved(tab, [cell_at(4, 5)])
  other = open_muted("/?beach=2")
  play_at(other, cell_at(5, 7))
  listed = rows(tab)
  remove_beach(tab, "Beach 2")
  expect rows(tab) == listed and listed.has("Beach 2 ☆☆☆ 0 0 0 1 Remove")
  expect tab.is_visible(not_removed) and score(tab) == "4 64 23"
  expect score(other) == "2 14 23"
  other.reload()
  expect score(other) == "2 14 23"
}

test "with unsaved turns, a removal holds for every tab or else changes nothing and says so" {
  set_time_limit(120s)
  tab = open_muted("/?beach=1", saved: any_first_save(), screen: tall_window)
  tab.store(:local, "hints.1", "1")
  tab.store(:local, "hints.2", "1")
  play_unsaved(tab, [cell_at(4, 5)])

  // This tab knows of a turn on beach 1, and only of a hint on beach 2.
  title = "Beach {each(1, 2)}"
  played_elsewhere = each(0, 1, 2)
  if played_elsewhere > 0 {
    tab.store(:local, "logbook", with_turn_on(u32(played_elsewhere)))
  }

  other = open_muted("/?beach=3")
  (here, there) = (rows(tab), rows(other))
  remove_beach(tab, title)
  other.reload()

  // Only another tab's save can be in the way, and it isn't if there's no game to take out.
  can_be_saved = played_elsewhere == 0 or (title == "Beach 2" and played_elsewhere == 1)
  expect tab.is_visible(not_removed) != can_be_saved
  for (either, before) in [(tab, here), (other, there)] {
    expect rows(either) == before.filter(row => not (can_be_saved and row.starts_with(title)))
  }

  expect score(tab) == if can_be_saved and title == "Beach 1" { "0 0 24" } else { "4 64 23" }
}

test "a removal that's refused doesn't take back an earlier one" {
  set_time_limit(120s)
  tab = open_muted("/?beach=1")
  tab.press("h")
  expect rows(tab).size == 1
  remove_beach(tab, "Beach 1")
  tab.click("Close")
  play_unsaved(tab, [cell_at(4, 5)])
  tab.store(:local, "logbook", old_save)
  expect rows(tab).size == 1
  remove_beach(tab, "Beach 1")
  expect tab.is_visible(not_removed)
  tab.reload()
  expect rows(tab) == [january_8]
}
