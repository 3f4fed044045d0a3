// The beach, drawn in layers.
import ../rules/grid { cells }
import ../rules/village { Village }
import ./crab_art { CrabArt }
import ./geometry { board_height, board_width, center }
import ./scenery { Scenery }

const hexagon = "M0-55L47.5-27.5V27.5L0 55L-47.5 27.5V-27.5Z"

pub view Board(village: Village) {
  <svg class="board" viewBox="0 0 {board_width} {board_height}" role="group" aria-label="The beach">
    for cell in cells {
      <path class="cell" d={hexagon} transform={center(cell).translate()}/>
    }
    <Scenery beach={village.beach}/>
    for id, crab in village.crabs key id { <CrabArt crab={crab} at={center(crab.home)}/> }
  </svg>
}
