import test_tabs { BrowserTab, css, open_tab }
import ../helpers { cell_at, marks, open_muted, play_at, point_at, score }
import ../rules/grid { Cell }
import ../rules/outlook { played_for }
import ../samples { save_of }

with test_tabs

fn green_cells(tab: BrowserTab) -> List<Cell> {
  grid.cells.filter(cell => tab.count(css("#cell-{cell}.in-range")) == 1)
}

test "pointing shows the chain, and playing gives just that" {
  tab = open_tab("/?beach=1")
  point_at(tab, cell_at(4, 5))
  moves: List<Text> = [
    "Pip 4 → 5 2 in line, squeeze 5",
    "Mabel 3 → 4 2 in line, squeeze 4",
    "Otto 2 → 3 3 in line, squeeze 4",
    "Nori 1 → 2 squeeze 3",
  ]
  expect tab.texts(css(".notes li")) == moves
  expect tab.is_visible("Here: a chain of 4") and tab.is_visible("4 moves × 16 squeeze = 64 joy")
  expect tab.texts(css(".length")) == ["Chain 4"] and tab.count(css(".arrow")) == 4
  expect score(tab) == "0 0 24"

  play_at(tab, cell_at(4, 5))
  expect tab.is_visible("Last turn: a chain of 4") and tab.texts(css(".notes li")) == moves
  expect tab.count(css(".arrow")) == 0
}

test "an arrow goes from the crab to the shell, by the way that it walks" {
  tab = open_tab("/?beach=1")
  point_at(tab, cell_at(1, 2))
  expect tab.attribute(css(".shaft"), "d") == "M378.0 67.0L310.0 67.0L242.0 67.0"
  expect tab.attribute(css(".arrow .head"), "transform") == "translate(242.0 67.0) rotate(180)"
  point_at(tab, cell_at(2, 8))
  expect tab.is_visible("Here: no chain") and tab.count(css(".arrow")) == 0
}

test "each move of a chain has an arrow into the shell that it takes" {
  tab = open_tab("/?puzzle=1")
  point_at(tab, cell_at(3, 2))
  for shaft in [
    "M278.0 241.0L242.0 241.0",
    "M344.1 300.3L325.9 268.7",
    "M428.0 328.0L392.0 328.0",
    "M494.1 268.7L475.9 300.3",
  ] {
    expect tab.count(css(".shaft[d='{shaft}']")) == 1
  }
}

test "weed shows whom it would feed" {
  tab = open_tab("/?puzzle=5")
  point_at(tab, cell_at(5, 4))
  expect tab.texts(css(".meal")) == ["+2", "+2"] and tab.is_visible("Here: food for 2 crabs")
  for crab in ["360.0 328.0", "460.0 328.0"] {
    expect tab.count(css(".meal[transform^='translate({crab})']")) == 1
  }

  expect green_cells(tab)
    == [cell_at(4, 4), cell_at(4, 5), cell_at(5, 3), cell_at(5, 5), cell_at(6, 4), cell_at(6, 5)]
}

test "a pool shows that it feeds less, but two cells away" {
  tab = open_tab("/?puzzle=4")
  point_at(tab, cell_at(3, 4))
  expect tab.texts(css(".meal")) == ["+1", "+1", "+1", "+1", "+1"]
  expect tab.is_visible("Here: food for 5 crabs") and green_cells(tab).size == 18
}

test "the preview is of the piece in hand, on the cell that's pointed at" {
  tab = open_tab("/?puzzle=2")
  point_at(tab, cell_at(4, 1))
  expect tab.texts(css(".ghost-piece")) == ["7"] and tab.is_visible("Here: a chain of 2")
  expect tab.attribute(css(".ghost-piece > g"), "transform") == "translate(60.0 328.0)"
  expect green_cells(tab) == [
    cell_at(2, 1), cell_at(2, 2), cell_at(3, 1), cell_at(3, 2), cell_at(4, 1), cell_at(4, 2),
    cell_at(5, 1), cell_at(5, 2), cell_at(6, 1), cell_at(6, 2),
  ]
  tab.click("Piece 2: Top shell 4")
  point_at(tab, cell_at(4, 1))
  expect tab.texts(css(".ghost-piece")) == ["4"] and tab.is_visible("Here: no chain")
}

test "pointing at a crab shows its growth, and how far it can walk" {
  tab = open_tab("/?beach=1")
  point_at(tab, cell_at(1, 4))
  expect tab.is_visible("Basil, size 1") and tab.is_visible("Squeeze 1 of 6, and grows 3 a turn.")
  expect green_cells(tab) == [
    cell_at(1, 2), cell_at(1, 3), cell_at(1, 4), cell_at(2, 3), cell_at(2, 4), cell_at(2, 5),
    cell_at(2, 6), cell_at(3, 3), cell_at(3, 4), cell_at(3, 5),
  ]
}

test "a shell's preview, and a lane's, say what the next turn could bring and mark where" {
  tab = open_muted("/?beach=1")
  point_at(tab, cell_at(4, 5))
  expect tab.texts(css(".next-turn")) == ["Next turn: a chain of 4, with Top shell 6."]
  expect marks(tab, "then") == [("Then 4", cell_at(5, 4))]
  play_at(tab, cell_at(4, 5))
  expect marks(tab, "then").is_empty() and tab.count(css(".next-turn")) == 0

  tab.click("Piece 1: Lane")
  point_at(tab, cell_at(5, 4))
  expect tab.texts(css(".next-turn")) == ["Next turn: a chain of 5, with Whelk 7."]
  expect marks(tab, "then") == [("Then 5", cell_at(5, 5))]
  expect tab.texts(css(".announcer"))
    == ["Lane here: a new lane. Next turn: a chain of 5, with Whelk 7. Row 5, cell 5."]
  point_at(tab, cell_at(6, 8))
  expect tab.texts(css(".next-turn")) == ["Next turn: a chain of 4, with Top shell 6."]
}

test "a puzzle's preview looks ahead too, except on the last turn" {
  tab = open_muted("/?puzzle=4")
  tab.click("Piece 2: Whelk 7")
  point_at(tab, cell_at(1, 1))
  expect tab.texts(css(".next-turn")) == ["Next turn: no chain."] and marks(tab, "then").is_empty()
  expect tab.texts(css(".announcer")) == ["Whelk 7 here: a chain of 4. Next turn: no chain."]

  tab.click("Piece 1: Pool")
  point_at(tab, cell_at(3, 4))
  expect tab.texts(css(".next-turn")) == ["Next turn: a chain of 5, with Whelk 7."]
  expect marks(tab, "then") == [("Then 5", cell_at(1, 1))]

  play_at(tab, cell_at(3, 4))
  point_at(tab, cell_at(1, 1))
  expect tab.texts(css(".announcer")) == ["Whelk 7 here: a chain of 5"]
  expect tab.count(css(".next-turn")) == 0 and marks(tab, "then").is_empty()
}

test "looking ahead from every cell saves nothing" {
  tab = open_muted("/?beach=1")
  for cell in grid.cells { point_at(tab, cell) }
  expect tab.stored_keys(:local) == ["muted"] and score(tab) == "0 0 24"
}

test "a crab who beats a bigger one is marked as cutting in, before the turn and after it" {
  tab = open_muted("/?puzzle=4")
  tab.click("Piece 2: Whelk 7")
  point_at(tab, cell_at(1, 1))
  moves = tab.texts(css(".notes li"))
  expect tab.texts(css(".notes li b")) == ["Pip 6 → 7", "Mabel 5 → 6", "Otto 4 → 5", "Nori 1 → 4"]
  expect tab.texts(css(".cuts-in")) == ["cuts in ahead of Basil"]
  expect moves[3] == "Nori 1 → 4 2 in line, squeeze 6 cuts in ahead of Basil"
  play_at(tab, cell_at(1, 1))
  expect tab.is_visible("Last turn: a chain of 4") and tab.texts(css(".notes li")) == moves
}

test "the arrows are numbered as the moves are listed, each beside the crab that it starts from" {
  tab = open_muted("/?beach=1")
  point_at(tab, cell_at(4, 5))
  expect tab.texts(css(".arrow-number")) == ["1", "2", "3", "4"]

  // Those are Pip, Mabel, Otto and Nori.
  for i, tail in ["392.0 328.0", "292.0 328.0", "225.9 387.3", "142.0 415.0"] {
    expect tab.attribute(css(".arrow-number", text: "{i + 1}"), "transform") == "translate({tail})"
  }
}

test "arrows that cross the same cell are drawn apart there" {
  tab = open_muted("/?beach=17", saved: save_of(:beach(17), played_for(14, :beach(17), 1)))
  tab.click(css(".piece:nth-child(4)"))
  point_at(tab, cell_at(3, 6))
  var corners = List<Text>()
  for nth in 1..=6 {
    shaft = tab.attribute(css(":nth-child({nth} of .arrow) .shaft"), "d") else panic("no arrow")
    corners.append(shaft[1..].split('L').list().map(corner => Text(corner)))
  }

  expect corners.size > 12 + 3 and Set.of(corners).size == corners.size
}
