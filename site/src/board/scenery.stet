// Everything that lies on the beach.
import ../rules/beach { Beach }
import ../rules/grid { cells, neighbors }
import ./geometry { center }
import ./tile_art { Lane, TileArt }

pub view Scenery(beach: Beach) {
  <g class="scenery">
    <Lane path={lane_network(beach)}/>
    for cell, tile in beach key cell {
      if tile is :sand | :lane { continue }
      <g transform={center(cell).translate()}><g class="dropped"><TileArt tile={tile}/></g></g>
    }
  </g>
}

// The lanes are one path, so that they join each other and the shells beside them without seams.
pub fn lane_network(beach: Beach) -> Text {
  var path = ""
  for cell in cells.filter(cell => beach[cell] == :lane) {
    // A small loop shows which cell the lane is on.
    path.add("M{center(cell).pair()}m-12 0a12 12 0 0 0 24 0a12 12 0 0 0-24 0")
    for next in neighbors(cell) {
      if beach[next] is :shell(_) or (beach[next] == :lane and next > cell) {
        path.add("M{center(cell).pair()}L{center(next).pair()}")
      }
    }
  }

  path
}
