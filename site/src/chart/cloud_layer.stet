// The cloud, and the last position that it drifted from.
import ../desk
import ../rules/density { Density }
import ./camera
import ./paths

pub const shaded_percents = [50, 80, 95]

pub view Shading() {
  live smooth = Density(desk.spots)

  for percent in shaded_percents {
    tiles = @smooth.likeliest(F64(percent) / 100.0, desk.spots)
    <path class="shading holds-{percent}" d={tiles.map(tile => paths.polygon(tile)).join("")}/>
  }
}

pub view Dots() {
  live dots = paths.dots(desk.spots.map(spot => spot.position))

  <path class="dots" d={@dots} stroke-width={2.2 / camera.place.scale}/>
}

pub view LastPosition() {
  <g
    class="last-position"
    transform={paths.translate(camera.to_screen(desk.scenario.last_position()))}
  >
    <circle r="7"/>
    <path d="M-12 0H12M0-12V12"/>
    <text y="-18">"Last position"</text>
  </g>
}
