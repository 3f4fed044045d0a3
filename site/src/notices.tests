// Where the notices go, and what they leave in sight.
import test_tabs { css, role, wait }
import ./helpers {
  cell_at, notices, open_muted, open_three_beaches, play_at, play_unsaved, remove_beach, rows,
}
import ./samples { damaged_save, not_removed, not_saved, old_save }

with test_tabs

test "the notice stays up until a turn is saved, and covers no control on a phone" {
  tab = open_muted("/?beach=1", saved: damaged_save)
  tab.resize(360, 640)
  wait(1m)
  notice = tab.bounding_box(css(".toast"))
  controls = tab.bounding_boxes(css(".toolbar button, .cell, .hand button"))
  expect not controls.any(control => control.overlaps(notice))
  play_at(tab, cell_at(4, 5))
  expect notices(tab).is_empty()
}

test "on a phone, a notice covers neither the title nor Close, and the last row scrolls clear" {
  set_time_limit(120s)
  tab = open_three_beaches()
  (width, height) = each((390, 800), (800, 390))
  tab.resize(width, height)
  tab.set_storage_full(true)
  remove_beach(tab, "January 8, 2027")
  expect tab.is_visible(not_removed)
  tab.scroll_by(css("dialog"), 0.0, 2000.0)
  expect not tab.bounding_box(css(".toast")).overlaps(tab.bounding_box(css(".beaches")))
  tab.scroll_by(css("dialog"), 0.0, -2000.0)
  for box in [tab.bounding_box(css("h2", text: "A day at the beach")), tab.bounding_box("Close")] {
    expect box.y > 0.0 and not box.overlaps(tab.bounding_box(css(".toast")))
  }
}

test "the warning about unsaved turns doesn't cover the notice of a refused removal" {
  set_time_limit(120s)
  tab = open_muted("/?beach=1")
  play_unsaved(tab, [cell_at(4, 5)])
  tab.store(:local, "logbook", old_save)
  expect rows(tab).size == 1
  remove_beach(tab, "Beach 1")
  expect tab.is_visible(not_removed) and tab.is_visible(not_saved)
  for (width, height) in [
    (1280, 800), (1120, 800), (1000, 800), (800, 390), (390, 800), (320, 568),
  ] {
    tab.resize(width, height)
    expect not tab.bounding_box(css(".toast")).overlaps(tab.bounding_box(role(:alert)))
  }
}
