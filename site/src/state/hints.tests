import test_tabs { BrowserTab, css }
import ../helpers {
  cell_at, hint_shown, notices, open_muted, pieces, play_at, point_at, rows, score,
}
import ../rules/grid { Cell }
import ../samples { changed_elsewhere, no_hints_left, old_save, undo_one_turn }

with test_tabs

// Asks for a hint, sees that it's this one, and plays it by the keyboard.
fn follow(tab: BrowserTab, piece: Str, cell: Cell) {
  tab.press("h")
  expect hint_shown(tab) == (Text(piece), cell)
  tab.press("enter")
  if tab.is_visible("Skip") { tab.click("Skip") }
}

test "a hint chooses a piece, marks and lights a cell, and is free to see again" {
  tab = open_muted("/?beach=1")
  expect tab.is_visible("Hint (3)") and tab.count(css(".suggestion")) == 1
  for again in [false, true] {
    if each(true, false) {
      tab.press("h")
    } else {
      tab.click(if again { "Hint (2)" } else { "Hint (3)" })
    }

    expect hint_shown(tab) == ("Top shell 6", cell_at(7, 4))
      and tab.is_focused(css(".aimed.hinted"))
    expect tab.is_visible("Here: a chain of 5")
    expect tab.is_visible("Next turn: a chain of 5, with Whelk 7.")
    expect tab.texts(css(".hint-announcer[role=status]")) == ["Hint: Top shell 6 on row 7, cell 4."]
    expect score(tab) == "0 0 24" and tab.is_visible("Hint (2)")
    expect tab.count(css(".suggestion")) == 0 and tab.stored(:local, "logbook") is none
    if again { break }
    tab.click("Piece 4: Top shell 4")
    point_at(tab, cell_at(1, 1))
    expect hint_shown(tab) == ("Top shell 4", cell_at(7, 4))
  }

  tab.press("enter")
  tab.click("Skip")
  expect score(tab) == "5 85 23" and hint_shown(tab) is none
}

test "a beach has three hints, and Undo, Start over, a reload and another tab give none back" {
  set_time_limit(120s)
  tab = open_muted("/?beach=1")
  follow(tab, "Top shell 6", cell_at(7, 4))
  follow(tab, "Top shell 5", cell_at(2, 2))
  expect score(tab) == "5 106 22" and tab.is_visible("Last turn: a chain of 3")
  follow(tab, "Whelk 7", cell_at(6, 3))
  expect score(tab) == "6 184 21" and notices(tab).is_empty()
  tab.press("h")
  expect notices(tab) == [no_hints_left] and hint_shown(tab) is none

  tab.click("Undo")
  tab.click("Start over")
  tab.click("Clear the beach")
  tab.reload()
  for either in [tab, open_muted("/?beach=1")] {
    either.click("Hint (0)")
    expect notices(either) == [no_hints_left] and hint_shown(either) is none
  }

  expect open_muted("/?beach=2").is_visible("Hint (3)")
  expect rows(tab) == ["Beach 1 ★☆☆ 6 184 0 3 Remove"]
}

test "a puzzle that can't be solved says how far to undo, and then leads to the goal" {
  tab = open_muted("/?puzzle=3")
  for cell in [cell_at(1, 1), cell_at(1, 2)] { play_at(tab, cell) }
  tab.click("Hint")
  expect notices(tab) == ["This can't be solved from here. Undo 2 turns."]
  tab.click("Start over")
  expect notices(tab).is_empty()
  for cell in [cell_at(3, 3), cell_at(1, 1)] { play_at(tab, cell) }
  tab.click("Hint")
  expect notices(tab) == [undo_one_turn]
  tab.click("Undo")
  follow(tab, "Lane", cell_at(3, 4))
  follow(tab, "Top shell 6", cell_at(1, 1))
  expect score(tab) == "5 105 0" and tab.is_visible("Solved!")
}

test "a puzzle's hints aren't counted, and come again" {
  set_time_limit(120s)
  tab = open_muted("/?puzzle=7")
  follow(tab, "Pool", cell_at(6, 5))
  follow(tab, "Top shell 5", cell_at(6, 4))
  follow(tab, "Conch 10", cell_at(5, 6))
  expect score(tab) == "9 393 0" and tab.is_visible("Solved!")
  tab.click("Undo the last turn")
  tab.click("Start over")
  tab.click("Hint")
  expect hint_shown(tab) == ("Pool", cell_at(6, 5)) and tab.is_visible("Hint")
  expect tab.stored_keys(:local) == ["logbook", "muted"]
}

test "with no chain in sight a hint costs nothing, and once the game is over H does nothing" {
  tab = open_muted("/?beach=20270108", saved: old_save)
  finished = tab.screen()
  tab.press("h")
  expect tab.screen() == finished and score(tab) == "7 1,453 0"
  tab.click("Undo the last turn")
  expect pieces(tab).split_text(", ").list().sorted() == ["Lane", "Lane", "Lane", "Weed"]
  for _ in 0..2 { tab.click("Hint (3)") }
  expect notices(tab) == ["No chain in sight."] and hint_shown(tab) is none
  expect tab.is_visible("Hint (3)")
}

test "the mark goes when the game changes, or on a reload or leaving, and the next one costs" {
  tab = open_muted("/?beach=1")
  other = open_muted("/?beach=1")
  tab.press("h")
  match each("turn", "other tab", "reload", "leave") {
    "turn" => {
      play_at(tab, cell_at(1, 1))
      tab.click("Undo")
    }
    "other tab" => {
      play_at(other, cell_at(1, 1))
      other.click("Undo")
    }
    "reload" => tab.reload()
    else => {
      tab.click("Beaches and puzzles")
      tab.click("New beach")
      expect hint_shown(tab) is none and tab.is_visible("Hint (3)")
      tab.back()
    }
  }

  expect hint_shown(tab) is none and tab.texts(css(".hint-announcer span")).is_empty()
  tab.click("Hint (2)")
  expect hint_shown(tab) is not none and tab.is_visible("Hint (1)") and other.is_visible("Hint (1)")
}

test "the third hint's mark outlasts play on another level, and is still free to see again" {
  tab = open_muted("/?beach=1")
  tab.store(:local, "hints.1", "2")
  tab.click("Hint (1)")
  play_at(open_muted("/?beach=2"), cell_at(1, 1))
  tab.click("Piece 1: Top shell 5")
  tab.click("Hint (0)")
  expect hint_shown(tab) == ("Top shell 6", cell_at(7, 4)) and notices(tab).is_empty()
}

test "a tab that missed a turn catches up in place of giving a hint for the old game" {
  tab = open_muted("/?beach=20270108")
  tab.store(:local, "logbook", old_save, is_heard: false)
  tab.press("h")
  expect notices(tab) == [changed_elsewhere]
  expect score(tab) == "7 1,453 0" and tab.stored(:local, "hints.20270108") is none
}
