import test_tabs { BoundingBox, BrowserTab, css, wait }
import ../helpers { first_logbook, open_phone, open_muted, score, touch_at }

with test_tabs

fn middle(box: BoundingBox) -> (F64, F64) { (box.x + box.width / 2.0, box.y + box.height / 2.0) }

// Presses whatever is at this point of the window.
fn press_at(tab: BrowserTab, point: (F64, F64), is_finger: Bool) {
  if is_finger { return touch_at(tab, point) }
  page = tab.bounding_box(css(".page"))
  tab.point_at(css(".page"), point.0 - page.x, point.1 - page.y)
  tab.pointer_down()
  tab.pointer_up()
}

fn scroll_to_bottom(tab: BrowserTab) {
  tab.scroll_by(css(".pieces"), 0.0, 2000.0)
  wait(1s)
}

test "three presses at one point of a page that's scrolled to the bottom undo three turns" {
  set_time_limit(120s)
  (is_finger, pause) = each((true, 400ms), (false, 600ms))
  tab = if is_finger { open_phone("/?beach=20270108") } else { open_muted("/?beach=20270108") }
  if not is_finger { tab.resize(700, 800) }
  tab.store(:local, "logbook", first_logbook)
  for _ in 0..2 { tab.press("u") }
  expect score(tab) == "7 1,327 2"
  scroll_to_bottom(tab)
  expect tab.bounding_box(css(".page")).y < 0.0
  point = middle(tab.bounding_box("Undo"))
  for _ in 0..3 {
    press_at(tab, point, is_finger)
    wait(pause)
  }

  expect score(tab) == "6 1,054 5"
}
