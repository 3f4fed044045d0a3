// What the player is holding, and what they can do with it.
import ../rules/game { Play }
import ../rules/grid { Cell }
import ./session

var chosen_card: Size = 0

// A puzzle's hand shrinks as it's played, so the choice may be past its end.
pub live card: Size = if @chosen_card < session.current.hand.size { @chosen_card } else { 0 }

pub fn hold(position: Size) {
  if position < session.current.hand.size { @chosen_card = position }
}

pub fn set_down(cell: Cell) { _ = session.make(Play { card: @card, cell }) }

pub fn undo() {
  last = session.current.plays().last() else return
  @chosen_card = last.card
  session.undo()
}
