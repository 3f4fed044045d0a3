import test_tabs { BrowserTab }
import ../helpers { cell_at, first_logbook, open_muted, play_at, rows, score }

with test_tabs

const damaged: Text = first_logbook.replace("1453},", "1453},7,")
const unsaved = "Your changes couldn't be saved on this device."

// Plays on beach 1 while storage is full, and then makes room.
fn play_unsaved(tab: BrowserTab, cells: [Int]) {
  tab.set_storage_full(true)
  for cell in cells { play_at(tab, cell) }
  tab.set_storage_full(false)
}

test "with a damaged save, another tab's turn leaves this tab's unsaved turns and its warning" {
  set_time_limit(120s)
  tab = open_muted("/?beach=1")
  tab.store(:local, "logbook", damaged)
  tab.reload()
  play_unsaved(tab, [cell_at(4, 5), cell_at(6, 8)])
  other = open_muted("/?puzzle=1")
  play_at(other, cell_at(3, 2))
  expect score(tab) == "4 64 22" and tab.is_visible(unsaved)
  expect rows(tab) == ["Beach 1 ☆☆☆ 4 64 2 0 Remove", "January 8, 2027 ★☆☆ 7 1,453 24 0 Remove"]
  expect score(other) == "4 40 0"
  other.reload()
  expect score(other) == "4 40 0"
}
