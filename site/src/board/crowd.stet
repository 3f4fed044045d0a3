// The crabs, at home or on the move.
import ../rules/chain { Crab }
import ../state/playback
import ./crab_art { CrabArt }
import ./geometry { along, center }
import ./plank { plank_height, plank_under }
import ./script { Scene }
import ./tile_art { TileArt }

pub view Crowd(scene: Scene, is_asleep: Bool) {
  live eased = playback.progress * playback.progress * (3.0 - 2.0 * playback.progress)

  live plank = if scene.line.is_empty() { none } else { some(plank_under(scene.line)) }

  if @plank is some(it) {
    <rect class="plank" x={it.x} y={it.y} width={it.width} height={plank_height} rx="20"/>
  }
  for id, crab in scene.crabs key id {
    if not scene.walkers.any(walker => walker.id == id) {
      // On a beach with no clear stretch, whoever lives under the plank is shown on top of it.
      if @plank is some(it) and it.covers(crab.home) {
        <g transform={center(crab.home).translate()}><TileArt tile={:shell(crab.size)}/></g>
      }
      <CrabArt crab={crab} at={center(crab.home)} is_asleep={is_asleep}/>
    }
  }
  for link in scene.links {
    <g class="move-number" transform={center(link.cell).translate()}>
      <circle class="burst" r="62"/>
      <circle class="disc" cx="-29" cy="-28" r="14"/>
      <text x="-29" y="-22">"{link.number}"</text>
    </g>
  }
  for walker in scene.walkers {
    <CrabArt crab={scene.crabs[walker.id]} at={along(walker.path, @eased)} is_out={true}/>
  }
}
