// The cloud, and the last position that it drifted from.
import ../desk
import ./camera
import ./paths

pub view Cloud() {
  live dots = paths.dots(desk.spots.map(spot => spot.position))

  <path class="dots" d={@dots} stroke-width={2.2 / camera.place.scale}/>
}

pub view LastPosition() {
  <g
    class="last-position"
    transform={paths.translate(camera.to_screen(desk.scenario.last_position()))}
  >
    <circle r="7"/>
    <path d="M-12 0H12M0-12V12"/>
    <text y="-18">"Last position"</text>
  </g>
}
