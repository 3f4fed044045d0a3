// The beach, drawn in layers.
import ../rules/village { Village }
import ../state/controls
import ./cells { Cells }
import ./crab_art { CrabArt }
import ./geometry { board_height, board_width, center }
import ./preview { Ghost, Marks }
import ./scenery { Scenery }

pub view Board(village: Village) {
  <svg class="board" viewBox="0 0 {board_width} {board_height}" role="group" aria-label="The beach">
    <Cells/>
    if controls.forecast is some(turn) { <Ghost turn={turn}/> }
    <Scenery beach={village.beach}/>
    for id, crab in village.crabs key id { <CrabArt crab={crab} at={center(crab.home)}/> }
    if controls.forecast is some(turn) { <Marks turn={turn}/> }
  </svg>
}
