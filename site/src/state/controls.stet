// What the player is holding and pointing at, and what they can do with it.
import ../rules/game { Play, Turn }
import ../rules/grid { Cell }
import ./session

var chosen_card: Size = 0

// A puzzle's hand shrinks as it's played, so the choice may be past its end.
pub live card: Size = if @chosen_card < session.current.hand.size { @chosen_card } else { 0 }

pub var aim: Cell? = none

pub live forecast: Turn? = if @aim is some(cell) {
  session.current.forecast(Play { card: @card, cell })
} else {
  none
}

pub fn hold(position: Size) {
  if position < session.current.hand.size { @chosen_card = position }
}

pub fn aim_at(cell: Cell?) { @aim = cell }

pub fn set_down(cell: Cell) {
  if session.make(Play { card: @card, cell }) is none { return }
  @aim = none
}

pub fn undo() {
  last = session.current.plays().last() else return
  @chosen_card = last.card
  session.undo()
}
