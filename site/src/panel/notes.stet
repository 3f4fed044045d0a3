// Says in words what the player is pointing at, or else what they hold and what just happened.
import ../rules/beach { Tile, growth }
import ../rules/chain { CrabId, tightest_squeeze }
import ../rules/game { Turn }
import ../rules/village { Village }
import ../state/controls
import ../state/hints
import ../state/playback
import ../state/session
import ../words { crab_name, next_turn, outcome, place_name, tile_help, tile_name }

live next_turn_line = next_turn(controls.outlook else :last_turn)

pub view Notes() {
  live game = session.current

  <section class="notes paper" aria-label="Notes">
    if playback.scene is some(scene) {
      <div class="row">
        <h3>"Moved so far: {scene.links.size}"</h3>
        <button class="small end" on.click={playback.cut_short()}>"Skip"</button>
      </div>
      <p>{scene.caption}</p>
    } else if controls.forecast is some(turn) {
      <Report turn={turn} lead="Here">
        if @next_turn_line is some(line) { <p class="next-turn">{line}</p> }
      </Report>
      if turn.tile is not :shell(_) { <p>{tile_help(turn.tile)}</p> }
    } else if controls.aim is some(cell) and @game.village.resident(cell) is some(id) {
      <AboutCrab village={@game.village} id={id}/>
    } else if controls.aim is some(cell) {
      <AboutTile tile={@game.village.beach[cell]}/>
    } else {
      if not @game.is_over() and @game.hand.get(controls.card) is some(tile) {
        <AboutTile tile={tile}/>
      }
      if @game.turns.last() is some(turn) {
        <Report turn={turn} lead="Last turn"/>
      } else {
        <p>"Each crab that moves leaves a shell for the next. How long a chain can you start?"</p>
        <p class="invitation">"Point at open sand to see what would happen there."</p>
      }
    }
  </section>
}

// Tells a screen reader what the marks and the arrows show.
pub view Announcer() {
  <p class="hint-announcer sr-only" role="status">
    if hints.marked is some(play) and session.current.hand.get(play.card) is some(tile) {
      <span key={hints.times_shown}>
        "Hint: {tile_name(tile)} on {place_name(play.cell).lower_ascii()}."
      </span>
    }
  </p>
  <p class="announcer sr-only" role="status">
    if controls.forecast is some(turn) {
      "{tile_name(turn.tile)} here: {outcome(turn)}"
      if @next_turn_line is some(line) { ". {line}" }
      if controls.outlook is some(:chain(best)) { " {place_name(best.shell.cell)}." }
    } else if session.current.turns.last() is some(turn) {
      "Turn {session.current.turns.size}: {outcome(turn)}"
      if session.current.is_over() { ". The game is over." }
    }
  </p>
}

view AboutTile(tile: Tile) {
  <h3>{tile_name(tile)}</h3>
  <p>{tile_help(tile)}</p>
}

view AboutCrab(village: Village, id: CrabId) {
  live crab = village.crabs[id]

  <h3>"{crab_name(id)}, size {@crab.size}"</h3>
  <p>
    "Squeeze {@crab.squeeze} of {tightest_squeeze}, and grows {growth(village.beach, @crab.home)} a turn."
  </p>
  <p>"The green cells are within walking distance."</p>
}

// The children come before the moves, since a long list may run off a small screen.
view Report(turn: Turn, lead: Str, children: view() = view() {}) {
  <h3>"{lead}: {outcome(turn)}"</h3>
  children()
  if not turn.moves.is_empty() {
    <ol>
      for move in turn.moves key move.crab {
        crab = turn.before.crabs[move.crab]
        <li>
          <b>"{crab_name(move.crab)} {crab.size} → {move.into.size} "</b>
          <small>
            if move.line.size > 1 { "{move.line.size} in line, " }
            "squeeze {crab.squeeze}"
          </small>
          if move.passed_over(turn.before.crabs) is some(bigger) {
            <em class="cuts-in">" cuts in ahead of {crab_name(bigger)}"</em>
          }
        </li>
      }
    </ol>
    <p class="sum">
      "{turn.moves.size.with_noun("move", "moves")} × {turn.relief()} squeeze = {turn.joy()} joy"
    </p>
  } else if turn.tile is :shell(_) {
    <p>"With no smaller crab in reach, a newcomer from the sea takes the shell."</p>
  }
}
