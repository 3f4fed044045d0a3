// The cells of the beach, which are the only part of the drawing that takes input.
import ../rules/beach { food }
import ../rules/grid { Cell, Direction, distance }
import ../rules/walking { walking_distance, walks_from }
import ../state/controls
import ../state/hints
import ../state/hurry
import ../state/playback
import ../state/session
import ../state/touchdown { Touchdown }
import ../words { cell_label }
import ./geometry { center }

const hexagon = "M0-55L47.5-27.5V27.5L0 55L-47.5 27.5V-27.5Z"

const double_tap_ms = 500.0

live shown_beach = controls.forecast?.after.beach else session.current.village.beach

// The cells within walking distance of the shell that's pointed at, or fed by the pool or weed.
live in_range: List<Cell> = match controls.aim {
  some(aim) if @shown_beach[aim] is :shell(_) => {
    walks = walks_from(@shown_beach, aim)
    grid.cells.filter(
      cell => walks[cell].steps <= walking_distance
        and @shown_beach[cell] is :sand | :lane | :shell(_)
    )
  }
  some(aim) => grid.cells.filter(cell => food(@shown_beach[aim], distance(aim, cell)) > 0)
  none => []
}

pub view Cells() {
  // Tab puts the preview away. A blur doesn't, so that a finger can try each piece on one cell.
  <g on.keydown={if event.key == "Tab" { controls.aim_at(none) }}>
    for cell in grid.cells { <CellButton cell={cell}/> }
  </g>
}

// Takes a key from the browser, unless it may be one of the browser's own, as Alt+Left is for Back.
fn take_key(event: KeyEvent) -> Bool {
  if event.alt or event.ctrl or event.meta { return false }
  event.prevent_default()
  true
}

// The keys carry on from the cursor, which the mouse may have taken away from the focused cell.
fn press(event: KeyEvent) {
  if not take_key(event) { return }

  // A key that's held down would skip the chain that it started, or play as soon as it had skipped.
  if event.repeat or hurry.takes_key(event) { return }

  // With no cell lit up, the player can't see where the piece would go.
  if controls.aim is none {
    controls.aim_at(controls.cursor)
  } else {
    controls.set_down(controls.cursor)
  }
}

fn move_cursor(event: KeyEvent, direction: Direction) {
  if not take_key(event) { return }
  controls.aim_at(grid.step(controls.cursor, direction))
  Window.focus("cell-{controls.cursor}")
}

view CellButton(cell: Cell) {
  // The touchdown of this cell's last click.
  var latest = Touchdown {}

  fn click(event: PointerEvent) {
    var down = touchdown.take_for(event)

    // The rest of a double or triple tap goes by its first. Not every browser counts taps, as it
    // does clicks.
    is_in_a_row =
      down.is_finger and @latest.is_finger and down.time_stamp - @latest.time_stamp < double_tap_ms
    if is_in_a_row { down.began_in_show = @latest.began_in_show }
    @latest = down
    if event.click_count > 1 {
      // A mouse's first click has already played or skipped, and the rest must do neither.
      if not down.is_finger { return }

      // Nor should a double tap skip the chain that it started.
      if playback.is_playing and not down.began_in_show { return }
    }

    // A finger can't hover, so its first tap on a cell only shows what would happen.
    if down.is_finger and down.lit != cell {
      controls.aim_at(cell)
    } else if not down.began_in_show {
      controls.set_down(cell)
    } else if playback.is_playing {
      playback.cut_short()
    }
  }

  <path
    id="cell-{cell}"
    class="cell"
    class.open={session.current.village.is_open(cell) and not session.current.is_over()}
    class.in-range={@in_range.has(cell)}
    class.vacant={playback.scene is some(scene) and scene.vacancy == cell}
    class.foreseen={controls.outlook is some(:chain(best)) and best.shell.cell == cell}
    class.hinted={hints.marked is some(play) and play.cell == cell}
    class.aimed={controls.aim == cell}
    d={hexagon}
    transform={center(cell).translate()}
    role="button"
    tabindex={if controls.cursor == cell { 0 } else { -1 }}
    aria-label={cell_label(session.current.village, cell)}
    on.pointerenter={if not event.touch { controls.aim_at(cell) }}
    on.pointerleave={if not event.touch { controls.aim_at(none) }}
    on.click={click(event)}
    on.focus={controls.aim_at(cell)}
    on.keydown.enter={press(event)}
    on.keydown.space={press(event)}
    on.keydown.left={move_cursor(event, :left)}
    on.keydown.right={move_cursor(event, :right)}
    on.keydown.up={move_cursor(event, :up)}
    on.keydown.down={move_cursor(event, :down)}
  />
}
