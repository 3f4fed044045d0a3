// Ways to open the page, act on it and read it back, for all of its tests.
import test_tabs { BoundingBox, BrowserTab, css, open_blank_tab, open_tab, wait }
import ./board/geometry { center }
import ./rules/game { Game }
import ./rules/grid { Cell }
import ./samples { no_beaches, old_save }
import ./words { crab_name, tile_name }

pub data Screen { width: Int, height: Int, is_touch: Bool = false }

pub const phone = Screen { width: 390, height: 800, is_touch: true }

// Opens the page, on a `saved` logbook if there's one. The screen is otherwise 1280 by 800, with a
// mouse. Sound would move a test from the simulated browser to Chromium, which is much slower.
pub fn open_muted(
  address: Str,
  saved: Str? = none,
  screen: Screen? = none,
  browser: Str = "tab",
) -> BrowserTab {
  tab = open_blank_tab(browser: browser)
  if screen is some(device) {
    if device.is_touch { tab.add_touch_screen() }
    tab.resize(device.width, device.height)
  }

  tab.store(:local, "muted", "true")
  if saved is some(text) { tab.store(:local, "logbook", text) }
  tab.visit(address)
  tab
}

// The show of beach 1's first chain is then within 200 ms of its end.
pub const nearly_over = 4500ms

// Plays beach 1's first chain, and lets its show run for a `time`.
pub fn open_in_show(
  time: Duration = 0s,
  mouse_on: Cell? = none,
  has_sound: Bool = false,
) -> BrowserTab {
  tab = if has_sound { open_tab("/?beach=1") } else { open_muted("/?beach=1") }
  click_cell(tab, cell_at(4, 5))
  if mouse_on is some(cell) { point_at(tab, cell) }
  wait(time)
  expect tab.is_visible("Skip")
  tab
}

pub fn middle(box: BoundingBox) -> (F64, F64) {
  (box.x + box.width / 2.0, box.y + box.height / 2.0)
}

// Taps whatever is at this point of the window, and may slide before lifting.
pub fn touch_at(tab: BrowserTab, point: (F64, F64), slide: (F64, F64)? = none) {
  page = tab.bounding_box(css(".page"))
  (x, y) = (point.0 - page.x, point.1 - page.y)
  tab.finger_down(css(".page"), x, y)
  if slide is some((right, down)) { tab.finger_move(css(".page"), x + right, y + down) }
  tab.finger_up()
}

// Rows and cells are counted from 1, as a player would count them.
pub fn cell_at(row: Int, place: Int) -> Cell { Cell((row - 1) * 15 / 2 + place - 1) }

// The target of a step that acts on a cell.
pub fn cell_button(cell: Int) -> Text { css("#cell-{cell}") }

pub fn point_at(tab: BrowserTab, cell: Cell) { tab.hover(cell_button(cell)) }

pub fn aimed_cell(tab: BrowserTab) -> Cell? {
  if tab.count(css(".aimed")) == 0 { return none }
  Cell.of(try (try tab.attribute(css(".aimed"), "id")).strip_prefix("cell-")?.to_int())
}

// The words of the marks of this class, and the cell that each is on.
pub fn marks(tab: BrowserTab, class: Str) -> List<(Text, Cell)> {
  if tab.count(css(".{class}")) == 0 { return [] }
  at = tab.attribute(css(".{class}"), "transform")
  cell = grid.cells.first_where(it => at == center(it).translate()) else panic("not on a cell")
  tab.texts(css(".{class}")).map(words => (words, cell))
}

pub fn click_cell(tab: BrowserTab, cell: Int) { tab.click(cell_button(cell)) }

// Plays the piece in hand, without waiting for the crabs.
pub fn play_at(tab: BrowserTab, cell: Int) {
  click_cell(tab, cell)
  if tab.is_visible("Skip") { tab.click("Skip") }
}

// Plays while storage is full, and then makes room.
pub fn play_unsaved(tab: BrowserTab, cells: [Int]) {
  tab.set_storage_full(true)
  for cell in cells { play_at(tab, cell) }
  tab.set_storage_full(false)
}

// The longest chain, the joy and the turns left.
pub fn score(tab: BrowserTab) -> Text { tab.texts(css(".scoreboard dd")).join(" ") }

pub fn pieces(tab: BrowserTab) -> Text { tab.texts(css(".piece span")).join(", ") }

pub fn held(tab: BrowserTab) -> Text { tab.texts(css(".piece[aria-pressed=true] span")).join(", ") }

// The piece that's held, and the cell that's marked.
pub fn hint_shown(tab: BrowserTab) -> (Text, Cell)? {
  [("Hint", cell)] = marks(tab, "hint-mark") else return none
  (held(tab), cell)
}

// Only those that are in a live region count, since a screen reader has to hear them.
pub fn notices(tab: BrowserTab) -> List<Text> { tab.texts(css("[aria-live] .toast > span")) }

pub fn red_dots(tab: BrowserTab, home: Cell) -> Int {
  tab.count(css(".crab[transform='{center(home).translate()}'] .pip.filled"))
}

// What a screen reader is told is on a cell.
pub fn on_cell(tab: BrowserTab, cell: Int) -> Text {
  label = tab.attribute(cell_button(cell), "aria-label") else panic("no label")
  label.cut_text(": ").1 else panic("no contents")
}

// The list of Beach 2, which is open, Beach 1 and the old save's January 8, 2027.
pub fn open_three_beaches() -> BrowserTab {
  tab = open_muted("/?beach=1", saved: old_save)
  play_at(tab, cell_at(4, 5))
  tab.visit("/?beach=2")
  play_at(tab, cell_at(5, 7))
  tab.click("Beaches and puzzles")
  tab
}

// Opens the list, unless it's open.
pub fn rows(tab: BrowserTab) -> List<Text> {
  if not tab.is_visible("Your beaches") { tab.click("Beaches and puzzles") }
  if tab.is_visible(no_beaches) { [] } else { tab.texts(css("tbody tr")) }
}

// The list has to be open.
pub fn remove_beach(tab: BrowserTab, title: Str) {
  tab.click("Remove {title}")
  tab.click(css("[role=alertdialog] button", text: "Remove"))
}

pub fn expect_to_show(tab: BrowserTab, game: Game) {
  expect score(tab) == "{game.longest_chain} {game.joy.with_commas()} {game.turns_left}"
  expect pieces(tab) == game.hand.map(tile_name).join(", ")
  for i in 0..min(3, game.turns_left - 1) {
    expect tab.attribute(css(".coming:nth-child({i + 2})"), "aria-label") == tile_name(game.deck[i])
  }

  expect tab.count(css(".board .crab")) == game.village.crabs.size
  for id, crab in game.village.crabs {
    expect on_cell(tab, crab.home) == "{crab_name(id)}, size {crab.size}, squeeze {crab.squeeze}"
  }
}
