import random
import test_tabs
import ../helpers { hint_shown, notices, open_muted, play_at }
import ../samples { no_hints_left, not_a_logbook, old_save }

with test_tabs

test "a tab that missed the last hint being used doesn't get another" {
  tab = open_muted("/?beach=1")
  tab.store(:local, "hints.1", "3", is_heard: false)
  tab.click("Hint (3)")
  expect notices(tab) == [no_hints_left] and tab.is_visible("Hint (0)")
}

test "a hint that can't be counted isn't given, since a reload would give it back" {
  tab = open_muted("/?beach=1")
  tab.set_storage_full(true)
  tab.click("Hint (3)")
  expect notices(tab) == ["Hints can't be counted on this device, so there's none for now."]
  expect hint_shown(tab) is none
  tab.set_storage_full(false)
  tab.click("Hint (3)")
  expect hint_shown(tab) is not none and notices(tab).is_empty() and tab.is_visible("Hint (2)")
}

test "a count that can't be read gives no hint back, and costs other beaches none" {
  tab = open_muted("/?beach=1")
  tab.store(:local, "hints.1", each("", "-1", "4", "two"))
  expect tab.is_visible("Hint (0)") and open_muted("/?beach=2").is_visible("Hint (3)")
}

test "a hint leaves even a damaged logbook as it is, and losing the logbook gives none back" {
  saved = each(old_save, not_a_logbook)
  tab = open_muted("/?beach=1", saved: saved)
  tab.press("h")
  expect tab.stored(:local, "logbook") == saved
  tab.store(:local, "logbook", none)
  tab.reload()
  expect tab.is_visible("Hint (2)")
}

type Deed = ask | play | undo | reload

test "whatever two tabs do, a beach gives just three hints, and none changes the game" {
  set_time_limit(120s)
  tabs = [open_muted("/?beach=1"), open_muted("/?beach=1")]
  var rng = random.new(each(1, 2, 3, 4)), given = 0
  for step in 0..24 {
    tab = tabs[rng.below(2)]
    deed = if step % 4 == 3 { Deed.ask } else { Deed.all[rng.below(Deed.all.size)] }
    match deed {
      :play => play_at(tab, step)
      :undo => tab.press("u")
      :reload => tab.reload()
      :ask => {
        (was_marked, saved) = (hint_shown(tab) is not none, tab.stored(:local, "logbook"))
        tab.press("h")
        expect (hint_shown(tab) is not none) == (was_marked or given < 3)
        if not was_marked and given < 3 { given += 1 }
        expect tab.stored(:local, "logbook") == saved
      }
    }

    for either in tabs { expect either.is_visible("Hint ({3 - given})") }
  }

  expect given == 3
}
