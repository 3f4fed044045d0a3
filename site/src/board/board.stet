// The beach, drawn in layers.
import ../rules/village { Village }
import ./cells { Cells }
import ./crab_art { CrabArt }
import ./geometry { board_height, board_width, center }
import ./scenery { Scenery }

pub view Board(village: Village) {
  <svg class="board" viewBox="0 0 {board_width} {board_height}" role="group" aria-label="The beach">
    <Cells/>
    <Scenery beach={village.beach}/>
    for id, crab in village.crabs key id { <CrabArt crab={crab} at={center(crab.home)}/> }
  </svg>
}
