// The cells of the beach, which are the only part of the drawing that takes input.
import ../rules/beach { food }
import ../rules/grid { Cell, Direction, distance }
import ../rules/walking { walking_distance, walks_from }
import ../state/controls
import ../state/hints
import ../state/playback
import ../state/presses
import ../state/session
import ../words { cell_label }
import ./geometry { center }

const hexagon = "M0-55L47.5-27.5V27.5L0 55L-47.5 27.5V-27.5Z"

live shown_beach = controls.forecast?.after.beach else session.current.village.beach

// The cells within walking distance of the shell that's pointed at, or fed by the pool or weed.
live in_range: List<Cell> = match controls.aim {
  some(aim) if @shown_beach[aim] is :shell(_) => {
    walks = walks_from(@shown_beach, aim)
    grid.cells.filter(
      cell => walks[cell].steps <= walking_distance
        and @shown_beach[cell] is :sand | :lane | :shell(_)
    )
  }
  some(aim) => grid.cells.filter(cell => food(@shown_beach[aim], distance(aim, cell)) > 0)
  none => []
}

pub view Cells() {
  // Tab puts the preview away. A blur doesn't, so that a finger can try each piece on one cell.
  <g on.keydown={if event.key == "Tab" { controls.aim_at(none) }}>
    for cell in grid.cells { <CellButton cell={cell}/> }
  </g>
}

fn move_cursor(event: KeyEvent, direction: Direction) {
  if presses.is_for_browser(event) { return }
  event.prevent_default()
  controls.aim_at(grid.step(controls.cursor, direction))
  Window.focus("cell-{controls.cursor}")
}

view CellButton(cell: Cell) {
  <path
    id="cell-{cell}"
    class="cell"
    class.open={session.current.village.is_open(cell) and not session.current.is_over()}
    class.in-range={@in_range.has(cell)}
    class.vacant={playback.scene is some(scene) and scene.vacancy == cell}
    class.foreseen={controls.outlook is some(:chain(best)) and best.shell.cell == cell}
    class.hinted={hints.marked is some(play) and play.cell == cell}
    class.aimed={controls.aim == cell}
    d={hexagon}
    transform={center(cell).translate()}
    role="button"
    tabindex={if controls.cursor == cell { 0 } else { -1 }}
    aria-label={cell_label(session.current.village, cell)}
    on.pointerenter={if not event.touch { controls.aim_at(cell) }}
    on.pointerleave={if not event.touch { controls.aim_at(none) }}
    on.click={presses.click_on_cell(cell, event)}
    on.focus={controls.aim_at(cell)}
    on.keydown.enter={presses.key_on_cell(event)}
    on.keydown.space={presses.key_on_cell(event)}
    on.keydown.left={move_cursor(event, :left)}
    on.keydown.right={move_cursor(event, :right)}
    on.keydown.up={move_cursor(event, :up)}
    on.keydown.down={move_cursor(event, :down)}
  />
}
