// The cloud, and the last position that it drifted from.
import ../desk
import ../rules/cloud { Dot }
import ../rules/density { Density }
import ../rules/sea { Point }
import ./camera
import ./paths

pub const shaded_percents = [50, 80, 95]

pub view Shading() {
  live smooth = Density(desk.shown_dots)

  for percent in shaded_percents.reversed() {
    tiles = @smooth.likeliest(F64(percent) / 100.0, desk.shown_dots)
    <path class="shading holds-{percent}" d={tiles.map(tile => paths.polygon(tile)).join("")}/>
  }
}

const band_count = 5

// The dots' positions, sorted into bands by how their weight compares with the heaviest.
fn bands(dots: [Dot]) -> Map<Int, List<Point>> {
  var found = Map<Int, List<Point>>()
  heaviest = dots.map(dot => dot.weight).max() else return found
  for dot in dots {
    band = Int((dot.weight * band_count + heaviest - 1) / heaviest)
    found.get_or_insert(band, []).push(dot.position)
  }

  found
}

pub view Dots() {
  live drawn = bands(desk.shown_dots).map((band, points) => (band, paths.dots(points)))

  <g stroke-width={(camera.place.scale / 7.0).clamp(1.8, 3.2) / camera.place.scale}>
    for (band, dots) in @drawn key band {
      <path class="dots band-{band}" d={dots} stroke-opacity={F64(band) / F64(band_count)}/>
    }
  </g>
}

pub view LastPosition() {
  <g
    class="last-position"
    transform={paths.translate(camera.to_screen(desk.scenario.last_position()))}
  >
    <circle r="7"/>
    <path d="M-12 0H12M0-12V12"/>
    <text y="-18">"Last position"</text>
  </g>
}
