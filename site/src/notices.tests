// Where the notices go, and what they leave in sight.
import test_tabs { BrowserTab, css, role, wait }
import ./helpers {
  Screen, cell_at, cell_button, notices, open_muted, open_three_beaches, phone, play_at,
  play_unsaved, remove_beach, rows,
}
import ./samples { damaged_save, january_8, not_removed, not_saved, old_save, one_set_aside }

with test_tabs

test "the notice stays up until a turn is saved, and covers no control on a phone" {
  tab = open_muted("/?beach=1", saved: damaged_save)
  tab.resize(360, 640)
  wait(1m)
  notice = tab.bounding_box(css(".toast"))
  controls = tab.bounding_boxes(css(".toolbar button, .cell, .hand button"))
  expect not controls.any(control => control.overlaps(notice))
  play_at(tab, cell_at(4, 5))
  expect notices(tab).is_empty()
}

test "on a phone, a notice covers neither the title nor Close, and the last row scrolls clear" {
  set_time_limit(120s)
  tab = open_three_beaches()
  (width, height) = each((390, 800), (800, 390))
  tab.resize(width, height)
  tab.set_storage_full(true)
  remove_beach(tab, "January 8, 2027")
  expect tab.is_visible(not_removed)
  tab.scroll_by(css("dialog"), 0.0, 2000.0)
  expect not tab.bounding_box(css(".toast")).overlaps(tab.bounding_box(css(".beaches")))
  tab.scroll_by(css("dialog"), 0.0, -2000.0)
  for box in [tab.bounding_box(css("h2", text: "A day at the beach")), tab.bounding_box("Close")] {
    expect box.y > 0.0 and not box.overlaps(tab.bounding_box(css(".toast")))
  }
}

test "the warning about unsaved turns doesn't cover the notice of a refused removal" {
  set_time_limit(120s)
  tab = open_muted("/?beach=1")
  play_unsaved(tab, [cell_at(4, 5)])
  tab.store(:local, "logbook", old_save)
  expect rows(tab).size == 1
  remove_beach(tab, "Beach 1")
  expect tab.is_visible(not_removed) and tab.is_visible(not_saved)
  for (width, height) in [
    (1280, 800), (1120, 800), (1000, 800), (800, 390), (390, 800), (320, 568),
  ] {
    tab.resize(width, height)
    expect not tab.bounding_box(css(".toast")).overlaps(tab.bounding_box(role(:alert)))
  }
}

const sideways_phone = Screen { width: 800, height: 390, is_touch: true }
const remove_january_8 = "Remove January 8, 2027"

fn open_at_end_of_list(saved: Str, screen: Screen) -> BrowserTab {
  tab = open_muted("/?beach=1", saved: saved, screen: screen)
  tab.tap("Beaches and puzzles")
  tab.scroll_by(css("dialog"), 0.0, 2000.0)
  wait(1s)
  tab
}

// How far down the window "Your beaches" begins.
fn list_top(tab: BrowserTab) -> F64 { tab.bounding_box(css(".beaches")).y }

type Answer = cancel | escape | yes

fn answer_question(tab: BrowserTab, answer: Answer) {
  match answer {
    :cancel => tab.tap("Cancel")
    :escape => tab.press("escape")
    :yes => tab.tap(css("[role=alertdialog] button", text: "Remove"))
  }

  wait(1s)
  expect tab.count(css("[role=alertdialog]")) == 0
}

test "Cancel and Escape leave the list where it was, with its last Remove clear of a notice" {
  set_time_limit(120s)
  (screen, answer) =
    each((sideways_phone, Answer.cancel), (phone, Answer.cancel), (sideways_phone, Answer.escape))

  tab = open_at_end_of_list(damaged_save, screen)
  top = list_top(tab)
  tab.tap(remove_january_8)
  expect tab.is_visible("Remove January 8, 2027?") and list_top(tab) == top
  answer_question(tab, answer)
  expect list_top(tab) == top
  expect notices(tab) == [one_set_aside]
  expect not tab.bounding_box(css(".toast")).overlaps(tab.bounding_box(remove_january_8))
}

test "a removal that can't be saved leaves the list where it was, under two notices" {
  set_time_limit(120s)
  tab = open_at_end_of_list(damaged_save, phone)
  tab.set_storage_full(true)
  top = list_top(tab)
  tab.tap(remove_january_8)
  answer_question(tab, :yes)
  expect notices(tab) == [not_removed, one_set_aside] and rows(tab) == [january_8]
  expect list_top(tab) == top
}

test "with no notice, Cancel leaves the list where it was" {
  set_time_limit(120s)
  tab = open_at_end_of_list(old_save, sideways_phone)
  top = list_top(tab)
  tab.tap(remove_january_8)
  answer_question(tab, :cancel)
  expect notices(tab).is_empty() and list_top(tab) == top
}

test "on a phone, a yes takes away both a damaged save's last beach and its notice" {
  set_time_limit(120s)
  tab = open_at_end_of_list(damaged_save, sideways_phone)
  expect notices(tab) == [one_set_aside]
  tab.tap(remove_january_8)
  answer_question(tab, :yes)
  expect rows(tab).is_empty() and notices(tab).is_empty()
}

// What's wrong when the list is opened. Stet gives the warning for an unsaved turn over a sound
// save, and the page gives the others.
table Trouble  | is_damaged: Bool | has_unsaved_turn: Bool | lasting_notices: List<Text> {
  nothing      | false            | false                  | []
  damage       | true             | false                  | [one_set_aside]
  unsaved_turn | false            | true                   | [not_saved]
  both         | true             | true                   | [one_set_aside, not_saved]
}

// Storage is full, so a yes removes nothing. Its notice comes, and goes with the next question.
test "whatever the notices, screen and answer, the list stays still if no beach is removed" {
  set_time_limit(240s)
  trouble = each(Trouble.all)
  saved = if trouble.is_damaged { damaged_save } else { old_save }
  tab = open_muted("/?beach=1", saved: saved, screen: phone)
  tab.set_storage_full(true)
  if trouble.has_unsaved_turn { tab.press_in(cell_button(cell_at(4, 5)), "enter") }
  listed = rows(tab)
  expect listed.size == if trouble.has_unsaved_turn { 2 } else { 1 }
  for (width, height) in [(320, 568), (390, 800), (800, 390), (1000, 450), (1280, 600)] {
    tab.resize(width, height)
    for (answer, short_of_end) in [
      (Answer.cancel, 0.0),
      (Answer.yes, 0.0),
      (Answer.escape, 0.0),
      (Answer.cancel, 30.0),
    ] {
      // A key reaches the button even where notices cover it.
      tab.focus(remove_january_8)
      for distance in [2000.0, -short_of_end] { tab.scroll_by(css("dialog"), 0.0, distance) }
      top = list_top(tab)
      tab.press("enter")
      expect tab.is_visible("Remove January 8, 2027?") and list_top(tab) == top
      answer_question(tab, answer)
      expect list_top(tab) == top and rows(tab) == listed
      expect trouble.lasting_notices.all(notice => tab.is_visible(notice))
      expect tab.is_visible(not_removed) == (answer == :yes)
    }
  }
}
