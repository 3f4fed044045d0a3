import json
import test_tabs { BoundingBox, BrowserTab, css, open_blank_tab, open_tab }
import ./board/geometry { center }
import ./rules/game { Game }
import ./rules/grid { Cell }
import ./rules/level { Level }
import ./rules/logbook { Logbook }

// This is just as the first published version saved it: beach 20270108, and then puzzle 3.
pub const first_logbook: Str = embed "state/golden/first_logbook.json"

// Sound would move a test from the simulated browser to Chromium, which is much slower.
pub fn open_muted(address: Str, browser: Str = "tab") -> BrowserTab {
  tab = open_tab(address, browser: browser)
  tab.store(:local, "muted", "true")
  tab
}

pub fn open_phone(address: Str) -> BrowserTab {
  tab = open_blank_tab()
  tab.add_touch_screen()
  tab.resize(390, 800)
  tab.store(:local, "muted", "true")
  tab.visit(address)
  tab
}

pub fn middle(box: BoundingBox) -> (F64, F64) {
  (box.x + box.width / 2.0, box.y + box.height / 2.0)
}

// Taps whatever is at this point of the window, and may slide before lifting.
pub fn touch_at(tab: BrowserTab, point: (F64, F64), slide: (F64, F64)? = none) {
  page = tab.bounding_box(css(".page"))
  (x, y) = (point.0 - page.x, point.1 - page.y)
  tab.finger_down(css(".page"), x, y)
  if slide is some((right, down)) { tab.finger_move(css(".page"), x + right, y + down) }
  tab.finger_up()
}

// Opens a game that has already been played this far.
pub fn open_saved(level: Level, game: Game) -> BrowserTab {
  tab = open_muted(match level {
    :beach(number) => "/?beach={number}"
    :puzzle(number) => "/?puzzle={number}"
  })

  var logbook = Logbook {}
  logbook.record(level, game)
  tab.store(:local, "logbook", json.encode(logbook))
  tab
}

// Rows and cells are counted from 1, as a player would count them.
pub fn cell_at(row: Int, place: Int) -> Cell { Cell((row - 1) * 15 / 2 + place - 1) }

pub fn point_at(tab: BrowserTab, cell: Cell) { tab.hover(css("#cell-{cell}")) }

pub fn aimed_cell(tab: BrowserTab) -> Cell? {
  if tab.count(css(".aimed")) == 0 { return none }
  Cell.of(try (try tab.attribute(css(".aimed"), "id")).strip_prefix("cell-")?.to_int())
}

// The words of the marks of this class, and the cell that each is on.
pub fn marks(tab: BrowserTab, class: Str) -> List<(Text, Cell)> {
  if tab.count(css(".{class}")) == 0 { return [] }
  at = tab.attribute(css(".{class}"), "transform")
  cell = grid.cells.first_where(it => at == center(it).translate()) else panic("not on a cell")
  tab.texts(css(".{class}")).map(words => (words, cell))
}

pub fn click_cell(tab: BrowserTab, cell: Int) { tab.click(css("#cell-{cell}")) }

// Plays the piece in hand, without waiting for the crabs.
pub fn play_at(tab: BrowserTab, cell: Int) {
  click_cell(tab, cell)
  if tab.is_visible("Skip") { tab.click("Skip") }
}

// The longest chain, the joy and the turns left.
pub fn score(tab: BrowserTab) -> Text { tab.texts(css(".scoreboard dd")).join(" ") }

pub fn pieces(tab: BrowserTab) -> Text { tab.texts(css(".piece span")).join(", ") }

pub fn held(tab: BrowserTab) -> Text { tab.texts(css(".piece[aria-pressed=true] span")).join(", ") }

pub fn red_dots(tab: BrowserTab, home: Cell) -> Int {
  tab.count(css(".crab[transform='{center(home).translate()}'] .pip.filled"))
}

// What a screen reader is told is on a cell.
pub fn on_cell(tab: BrowserTab, cell: Int) -> Text {
  label = tab.attribute(css("#cell-{cell}"), "aria-label") else panic("no label")
  label.cut_text(": ").1 else panic("no contents")
}

// The list of Beach 2, which is open, Beach 1 and the old save's January 8, 2027.
pub fn open_three_beaches() -> BrowserTab {
  tab = open_muted("/?beach=1")
  tab.store(:local, "logbook", first_logbook)
  play_at(tab, cell_at(4, 5))
  tab.visit("/?beach=2")
  play_at(tab, cell_at(5, 7))
  tab.click("Beaches and puzzles")
  tab
}

pub const no_beaches = "The beaches that you play will be listed here."

// Opens the list, unless it's open.
pub fn rows(tab: BrowserTab) -> List<Text> {
  if not tab.is_visible("Your beaches") { tab.click("Beaches and puzzles") }
  if tab.is_visible(no_beaches) { [] } else { tab.texts(css("tbody tr")) }
}

// The list has to be open.
pub fn remove_beach(tab: BrowserTab, title: Str) {
  tab.click("Remove {title}")
  tab.click(css("[role=alertdialog] button", text: "Remove"))
}
