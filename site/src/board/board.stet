// The beach, drawn in layers.
import ../state/controls
import ../state/hints
import ../state/playback
import ../state/session
import ./cells { Cells }
import ./crowd { Crowd }
import ./geometry { board_height, board_width, center }
import ./preview { Ghost, HintMark, Marks, Suggestion, Then }
import ./scenery { Scenery }
import ./script { Scene }

pub view Board() {
  live village = session.current.village

  <svg class="board" viewBox="0 0 {board_width} {board_height}" role="group" aria-label="The beach">
    <Cells/>
    <g aria-hidden="true">
      if controls.forecast is some(turn) { <Ghost turn={turn}/> }
      if hints.marked is none and controls.suggestion is some(cell) and controls.aim != cell {
        <Suggestion at={center(cell)}/>
      }
      <Scenery beach={@village.beach}/>
      <Crowd
        scene={playback.scene else Scene { crabs: @village.crabs }}
        is_asleep={playback.shown_game.is_over()}
      />
      if controls.forecast is some(turn) {
        <Marks turn={turn}/>
        if controls.outlook is some(:chain(best)) { <Then prospect={best} turn={turn}/> }
      }
      if hints.marked is some(play) { <HintMark cell={play.cell} preview={controls.forecast}/> }
      if playback.cheered is some(turn) {
        <g transform="translate({board_width / 2.0} 110)">
          <g class="cheer">
            <text font-size="{44 + 4 * turn.moves.size}">"A chain of {turn.moves.size}!"</text>
            <text font-size="34" y="48">"+{turn.joy()} joy"</text>
          </g>
        </g>
      }
    </g>
  </svg>
}
