// The pieces to choose from, and those that come next.
import icons { Icon }
import ../board/tile_art { TileIcon }
import ../state/controls
import ../state/hints
import ../state/presses
import ../state/session
import ../words { tile_name }

const pieces_foreseen = 3

pub view Hand() {
  live game = session.current

  // A piece that's drawn after the last turn could never be played.
  live coming = @game.deck[..min(@game.deck.size, (@game.turns_left - 1).clamp(0, pieces_foreseen))]

  <section class="hand" aria-label="Your pieces">
    <div class="pieces">
      for card, tile in @game.hand key card {
        <button
          class="piece plain"
          aria-label="Piece {card + 1}: {tile_name(tile)}"
          aria-pressed={card == controls.card}
          on.click={controls.hold(card)}
        >
          <TileIcon tile={tile}/>
          <span>{tile_name(tile)}</span>
        </button>
      }
    </div>
    <div class="row">
      <div class="next">
        if not @coming.is_empty() { <span class="muted">"Next"</span> }
        for i, tile in @coming key i {
          <span class="coming" role="img" aria-label={tile_name(tile)}>
            <TileIcon tile={tile}/>
          </span>
        }
      </div>
      <HintButton/>
      <button class="ghost" disabled={@game.turns.is_empty()} on.click={controls.undo()}>
        <Icon name={icons.undo_2}/>"Undo"
      </button>
      <button
        class="ghost icon"
        aria-label="Start over"
        data-tip="Start over"
        disabled={@game.turns.is_empty()}
        on.click={controls.start_over()}
      >
        <Icon name={icons.refresh_cw}/>
      </button>
    </div>
  </section>
}

view HintButton() {
  <button
    class="ghost end"
    aria-keyshortcuts="H"
    on.keydown={presses.key_on_hint_button(event)}
    on.click={presses.click_on_hint_button(event)}
  >
    <Icon name={icons.lightbulb}/>
    if hints.left is some(left) { "Hint ({left})" } else { "Hint" }
  </button>
}
