// The cells of the beach, which are the only part of the drawing that takes input.
import ../rules/grid { Cell }
import ../state/controls
import ../state/session
import ../words { cell_label }
import ./geometry { center }

const hexagon = "M0-55L47.5-27.5V27.5L0 55L-47.5 27.5V-27.5Z"

pub view Cells() {
  <g>
    for cell in grid.cells { <CellButton cell={cell}/> }
  </g>
}

view CellButton(cell: Cell) {
  <path
    id="cell-{cell}"
    class="cell"
    class.open={session.current.village.is_open(cell) and not session.current.is_over()}
    d={hexagon}
    transform={center(cell).translate()}
    role="button"
    tabindex="0"
    aria-label={cell_label(session.current.village, cell)}
    on.click={controls.set_down(cell)}
    on.keydown.enter={controls.set_down(cell)}
  />
}
