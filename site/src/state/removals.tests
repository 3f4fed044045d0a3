import json
import random
import test_tabs { BrowserTab, css }
import ../helpers {
  cell_at, click_cell, held, notices, open_muted, open_three_beaches, pieces, play_at, remove_beach,
  rows, score,
}
import ../rules/game { Play }
import ../rules/logbook { Logbook, Visit }
import ../samples {
  beach_1, beach_2, changed_elsewhere, damaged_save, january_8, no_beaches, not_a_logbook,
  not_removed, old_save,
}

with test_tabs

fn all_stored(tab: BrowserTab) -> List<(Text, Text?)> {
  tab.stored_keys(:local).map(key => (key, tab.stored(:local, key)))
}

test "Cancel and Escape change nothing, and leave the list open" {
  set_time_limit(120s)
  tab = open_three_beaches()
  saved = all_stored(tab)
  for is_by_key in [false, true] {
    tab.click("Remove Beach 1")
    expect tab.is_visible("Remove Beach 1?")
      and tab.is_visible("Its game and records will be lost.")
    expect tab.texts(css("[role=alertdialog] button")) == ["Cancel", "Remove"]
    if is_by_key { tab.press("escape") } else { tab.click("Cancel") }
    expect tab.texts(css("tbody tr")) == [beach_2, beach_1, january_8]
    expect tab.is_focused("Remove Beach 1") and all_stored(tab) == saved
  }
}

test "a beach that's removed by the keyboard goes alone, and starts from nothing when played" {
  set_time_limit(120s)
  tab = open_three_beaches()
  tab.press_in("Remove Beach 1", "enter")
  for key in ["tab", "enter"] { tab.press(key) }
  expect tab.texts(css("tbody tr")) == [beach_2, january_8] and tab.is_focused(css(".beaches"))
  tab.reload()
  expect score(tab) == "2 14 23" and rows(tab) == [beach_2, january_8]
  expect tab.texts(css(".solved b")) == ["3. Across town"]

  tab.visit("/?beach=1")
  expect score(tab) == "0 0 24" and pieces(tab) == "Top shell 5, Top shell 6, Whelk 7, Top shell 4"
  expect rows(tab) == [beach_2, january_8]
  tab.click("Close")
  play_at(tab, cell_at(2, 2))
  expect score(tab) == "3 33 23"
  expect rows(tab) == ["Beach 1 ☆☆☆ 3 33 1 0 Remove", beach_2, january_8]
}

test "the open beach goes back to its first turn, even if it's the last in the list" {
  set_time_limit(120s)
  tab = open_muted("/?beach=20270108", saved: old_save)
  expect score(tab) == "7 1,453 0" and tab.count(css(".ending")) == 1 and rows(tab) == [january_8]
  remove_beach(tab, "January 8, 2027")
  expect tab.is_visible(no_beaches) and tab.is_focused(css(".beaches"))
  expect tab.texts(css(".solved b")) == ["3. Across town"]
  tab.click("Close")
  expect score(tab) == "0 0 24" and tab.count(css(".ending")) == 0 and tab.is_disabled("Undo")
  expect tab.address() == "/?beach=20270108"
}

test "removing the open beach stops its show, and leaves a sound save with nothing in it" {
  set_time_limit(120s)
  tab = open_muted("/?beach=1")
  expect tab.count(css(".suggestion")) == 1
  tab.click("Piece 3: Whelk 7")
  click_cell(tab, cell_at(4, 5))
  expect rows(tab) == [beach_1] and tab.count(css("button", text: "Skip")) == 1
  remove_beach(tab, "Beach 1")
  tab.click("Close")
  expect not tab.is_visible("Skip") and score(tab) == "0 0 24" and held(tab) == "Top shell 5"
  tab.reload()
  expect tab.count(css(".suggestion")) == 0 and notices(tab).is_empty() and rows(tab).is_empty()
}

test "a beach that's removed in one tab goes in the other, whose next save doesn't bring it back" {
  set_time_limit(120s)
  (first, second) = (open_muted("/?beach=1"), open_muted("/?beach=1"))
  play_at(first, cell_at(4, 5))
  expect rows(second) == [beach_1]
  remove_beach(second, "Beach 1")
  expect score(first) == "0 0 24" and rows(first).is_empty()
  first.visit("/?beach=2")
  play_at(first, cell_at(5, 7))
  expect rows(first) == [beach_2] and rows(second) == [beach_2]
}

test "a removal that can't be saved removes nothing, then or with a later save" {
  set_time_limit(120s)
  tab = open_muted("/?beach=20270108", saved: old_save)
  tab.set_storage_full(true)
  tab.click("Beaches and puzzles")
  for _ in 0..2 { remove_beach(tab, "January 8, 2027") }
  expect notices(tab) == [not_removed] and rows(tab) == [january_8]
  tab.click("Close")
  expect score(tab) == "7 1,453 0"
  if each(true, false) {
    tab.set_storage_full(false)
    tab.click("Beaches and puzzles")
    tab.click(css(".puzzle:first-child"))
    play_at(tab, cell_at(3, 2))
  }

  tab.visit("/?beach=20270108")
  tab.reload()
  expect score(tab) == "7 1,453 0" and rows(tab) == [january_8]
}

test "a removed beach keeps its hints used, and only a turn lists it again" {
  set_time_limit(120s)
  (tab, other) = (open_muted("/?beach=1"), open_muted("/?beach=2"))
  tab.press("h")
  if each(true, false) { play_at(tab, cell_at(4, 5)) }
  expect rows(tab).size == 1 and rows(other).size == 1
  remove_beach(tab, "Beach 1")
  expect rows(tab).is_empty() and rows(other).is_empty()
  tab.reload()
  tab.click("Hint (2)")
  expect rows(tab).is_empty() and rows(other).is_empty()
  tab.store(:local, "logbook", not_a_logbook)
  expect rows(tab).is_empty()
  tab.reload()
  play_at(tab, cell_at(4, 5))
  expect rows(other) == ["Beach 1 ☆☆☆ 4 64 1 2 Remove"]
}

test "a yes to Start over doesn't bring back a beach that was removed while it was asked" {
  set_time_limit(120s)
  (tab, other) = (open_muted("/?beach=1"), open_muted("/?beach=2"))
  play_at(tab, cell_at(4, 5))
  tab.click("Start over")
  expect rows(other) == [beach_1]
  remove_beach(other, "Beach 1")
  tab.click("Clear the beach")
  expect rows(tab).is_empty() and rows(other).is_empty()
}

test "a tab that missed a removal neither lists the beach nor saves it back" {
  set_time_limit(120s)
  tab = open_muted("/?beach=1")
  tab.press("h")
  for cell in [cell_at(4, 5), cell_at(6, 8)] { play_at(tab, cell) }
  tab.store(:local, "removed.1", "true", is_heard: false)
  tab.store(:local, "logbook", old_save, is_heard: false)
  match each("look", "play", "undo") {
    "play" => click_cell(tab, cell_at(1, 1))
    "undo" => tab.click("Undo")
    else => {}
  }

  expect rows(tab) == [january_8] and tab.stored(:local, "logbook") == old_save
}

test "a removal loses no turn that the tab hadn't heard of, on that beach or another" {
  set_time_limit(120s)
  tab = open_muted("/?beach=2", saved: old_save)
  expect rows(tab) == [january_8]
  var newer = json.decode<Logbook>(old_save)
  is_same_beach = each(true, false)
  if is_same_beach {
    _ = newer.visits[0].plays.pop()
  } else {
    plays: List<Play> = [Play { card: 0, cell: cell_at(4, 5) }]
    newer.visits.insert(0, Visit { level: :beach(1), plays, best_chain: 4, best_joy: 64 })
  }

  tab.store(:local, "logbook", json.encode(newer), is_heard: false)
  remove_beach(tab, "January 8, 2027")
  if is_same_beach {
    expect rows(tab) == ["January 8, 2027 ★☆☆ 7 1,453 23 0 Remove"]
    expect notices(tab) == [changed_elsewhere]
  } else {
    tab.reload()
    expect rows(tab) == [beach_1]
  }
}

test "a removal from a damaged save keeps its text and its other games, or else does nothing" {
  set_time_limit(120s)
  tab = open_muted("/?beach=1", saved: damaged_save)
  expect rows(tab) == [january_8]

  // This leaves Chromium room for the removal's key, but not for a copy of the damaged text.
  tab.store(:local, "filler", "x".repeat(5 * 1024 * 1024 - 1000))
  remove_beach(tab, "January 8, 2027")
  expect notices(tab).has(not_removed) and rows(tab) == [january_8]
  expect tab.stored(:local, "logbook") == damaged_save
  tab.store(:local, "filler", none)
  remove_beach(tab, "January 8, 2027")
  expect notices(tab).is_empty() and tab.stored(:local, "logbook.unread") == damaged_save
  tab.reload()
  expect rows(tab).is_empty() and tab.texts(css(".solved b")) == ["3. Across town"]
}

type Deed = play | hint | remove | reload

// The model is the beaches that have a turn, with the latest first, and those with only a hint.
test "two tabs that play, ask for hints, remove and reload agree with a plain list" {
  set_time_limit(120s)
  tabs = [open_muted("/"), open_muted("/")]
  var rng = random.new(each(1, 2)), played = List<Int>(), hinted = Set<Int>(), removed = Set<Int>()
  for step in 0..12 {
    (tab, beach) = (tabs[rng.below(2)], 1 + rng.below(2))
    tab.visit("/?beach={beach}")
    match Deed.all[step % Deed.all.size] {
      :play => {
        if not tab.is_disabled("Undo") { tab.click("Undo") }
        play_at(tab, if beach == 1 { cell_at(4, 5) } else { cell_at(5, 7) })
        played = [beach] + played.filter(other => other != beach)
      }
      :hint => {
        tab.press("h")
        hinted.add(beach)
      }
      :remove => {
        if not rows(tab).any(row => row.starts_with("Beach {beach}")) { continue }
        remove_beach(tab, "Beach {beach}")
        played.retain(other => other != beach)
        removed.add(beach)
      }
      :reload => tab.reload()
    }

    last = [1, 2].filter(it => hinted.has(it) and not removed.has(it) and not played.has(it))
    for either in tabs {
      expect rows(either).map(row => Text(row[..7])) == (played + last).map(it => "Beach {it}")
    }
  }

  expect removed.size > 0
}
