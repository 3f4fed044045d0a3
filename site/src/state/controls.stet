// What the player is holding and pointing at, and what they can do with it.
import widgets/dialog
import ../rules/game { Play, Turn }
import ../rules/grid { Cell }
import ../rules/outlook { Outlook, look_ahead }
import ./panel_height
import ./playback
import ./removals
import ./session

var chosen_card: Size = 0

// A puzzle's hand shrinks as it's played, so the choice may be past its end.
pub live card: Size = if @chosen_card < session.current.hand.size { @chosen_card } else { 0 }

pub var aim: Cell? = none

// The cell that was last aimed at, which is where the keyboard carries on from.
pub var cursor: Cell = 25

pub live forecast: Turn? = if @aim is some(cell) and not playback.is_playing {
  session.current.forecast(Play { card: @card, cell })
} else {
  none
}

pub live outlook: Outlook? = if @forecast is some(turn) {
  look_ahead(session.current, turn.play)
} else {
  none
}

// Someone who has never played is shown where their first shell would do the most.
pub live suggestion: Cell? = if session.records.visits.is_empty() and removals.beaches.is_empty() {
  session.open_level.suggestion(session.current, @card)
} else {
  none
}

pub fn hold(position: Size) {
  if position < session.current.hand.size { @chosen_card = position }
}

pub fn aim_at(cell: Cell?) {
  @aim = cell
  @cursor = cell else @cursor
}

pub fn set_down(cell: Cell) {
  before = copy session.current
  turn = session.make(Play { card: @card, cell }) else return
  @aim = none
  panel_height.release()
  playback.perform(turn, before)
}

pub fn undo() {
  last = session.current.plays().last() else return
  @chosen_card = last.card
  panel_height.hold()
  session.undo()
}

// A puzzle is only a few turns, so there's no need to ask.
pub action start_over() {
  skip if running

  cleared = copy session.open_level
  if cleared is :beach(_) {
    detail = "You'll be dealt the same pieces, and your best chain and joy are kept."
    if not await dialog.confirm(
      "Start this beach over?",
      detail: detail,
      accept: "Clear the beach",
    ) {
      return
    }
  }

  // The height was held for the sake of Undo, and there's now nothing to undo.
  panel_height.release()
  start_with_first_piece()
  session.start_over(cleared)
}

// The choice is a place in the hand, which means nothing once the whole hand is replaced: by
// starting over, by removing the open beach, or by going to another level. A removal resets nothing
// else, since it's made from the list, and the same beach stays open behind that.
pub fn start_with_first_piece() { @chosen_card = 0 }

// Another level has other cells too, so the aim goes, and so does any question about clearing the
// last one.
task start_each_level_afresh {
  restart on session.open_level

  panel_height.release()
  start_with_first_piece()
  @aim = none
  start_over.stop()
}
