import test_tabs { css, open_tab, wait }
import time
import ../helpers { cell_at, held, open_muted, open_three_beaches, play_at, score }
import ../samples { january_8, no_beaches, old_save }

with test_tabs

test "a puzzle is marked as solved only once its goal is met" {
  tab = open_tab("/?puzzle=2")
  play_at(tab, cell_at(4, 1))
  tab.click("Beaches and puzzles")
  expect tab.is_visible(no_beaches)
  tab.click(css(".puzzle:first-child"))
  expect tab.address() == "/?puzzle=1" and tab.is_visible(level.puzzle(1).tip)
  play_at(tab, cell_at(3, 2))
  tab.click("Beaches and puzzles")
  expect tab.texts(css(".solved b")) == ["1. Moving day"]
}

test "a beach that's left is listed with its records, and can be taken up again" {
  tab = open_tab("/?beach=1")
  play_at(tab, cell_at(4, 5))
  tab.click("Piece 3: Whelk 7")
  tab.click("Beaches and puzzles")
  tab.click("New beach")
  expect score(tab) == "0 0 24" and held(tab) == "Top shell 5"
  tab.click("Beaches and puzzles")
  expect tab.texts(css("tbody td")) == ["Beach 1", "☆☆☆", "4", "64", "1", "0", "Remove"]
  tab.click(css("tbody .link"))
  expect score(tab) == "4 64 23"
  tab.back()
  expect score(tab) == "0 0 24"
}

test "midnight leaves the game alone, and brings a new beach for the asking" {
  tab = open_tab("/")
  yesterday = tab.texts(css(".heading h2"))
  wait(24h)
  expect tab.texts(css(".heading h2")) == yesterday
  tab.click("Beaches and puzzles")
  tab.click("Today's beach")
  expect tab.texts(css(".heading h2")) != yesterday
  expect tab.texts(css(".heading h2")) == open_tab("/", browser: "friend").texts(css(".heading h2"))
}

test "a day's beach is named for its date" {
  expect level.beach_on(time.Date { year: 2027, month: 1, day: 8 }) == :beach(20270108)
  expect open_tab("/?beach=20270108").is_visible("January 8, 2027")
  expect open_tab("/?beach=20271308").is_visible("Beach 20271308")
}

test "records and a solved puzzle stand after an undo, and the latest beach is listed first" {
  set_time_limit(120s)
  tab = open_muted("/?puzzle=1")
  play_at(tab, cell_at(3, 2))
  tab.click("Undo the last turn")
  tab.visit("/?beach=1")
  play_at(tab, cell_at(4, 5))
  tab.click("Undo")
  tab.visit("/?beach=20270108")
  play_at(tab, cell_at(7, 7))
  tab.click("Beaches and puzzles")
  expect tab.texts(css(".solved b")) == ["1. Moving day"]
  expect tab.texts(css("tbody tr"))
    == ["January 8, 2027 ☆☆☆ 1 1 1 0 Remove", "Beach 1 ☆☆☆ 4 64 0 0 Remove"]
}

test "the old save is listed with its star and no hints, and a beach with only a hint comes last" {
  tab = open_muted("/?beach=1", saved: old_save)
  tab.press("h")
  tab.click("Beaches and puzzles")
  expect tab.texts(css("th"))
    == ["Beach", "Stars", "Best chain", "Best joy", "Turns played", "Hints", "Remove"]
  expect tab.texts(css("tbody tr")) == [january_8, "Beach 1 ☆☆☆ 0 0 0 1 Remove"]
  expect tab.name_of(css(".stars", text: "★☆☆")) == "1 star"
}

test "the list's last column keeps off its own edge, and the dialog's" {
  tab = open_muted("/?beach=1", saved: old_save)
  width = each(360, 700, 800, 1280)
  tab.resize(width, 900)
  tab.click("Beaches and puzzles")
  (box, last) = (tab.bounding_box(css("dialog")), tab.bounding_boxes(css("tbody td"))[6])
  expect last.x + last.width <= box.x + box.width - 20.0
  expect not tab.overflows_horizontally(css("dialog"))

  // On a narrower screen the rows are cards.
  if width < 800 { return }
  button = tab.bounding_box(css("tbody td:last-child button"))
  expect button.x + button.width <= last.x + last.width - 10.0
}

test "each Remove button is in reach, the names are on the left, and the headings have room" {
  set_time_limit(120s)
  tab = open_three_beaches()
  for (width, height) in [(1280, 800), (800, 390), (769, 800), (390, 800)] {
    tab.resize(width, height)
    for part in ["html", "dialog", ".beaches"] { expect not tab.overflows_horizontally(css(part)) }
    list = tab.bounding_box(css(".beaches"))
    for title in ["Beach 2", "Beach 1", "January 8, 2027"] {
      tab.focus("Remove {title}")
      button = tab.bounding_box("Remove {title}")
      expect button.x + button.width <= list.x + list.width
      expect button.y >= 0.0 and button.y + button.height <= F64(height)
    }

    for name in tab.bounding_boxes(css("tbody .link")) { expect name.x <= list.x + 25.0 }
    if width == 390 { continue }
    rule = tab.bounding_boxes(css("tbody tr"))[0].y
    headings = tab.bounding_boxes(css("th button"))
    expect headings.size == 6 and headings[0].x <= list.x + 25.0
    for heading in headings {
      expect heading.height < 30.0 and heading.y + heading.height <= rule - 3.0
    }
  }
}
