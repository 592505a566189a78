// The parts of the chart that never move: the coast, the grid and the bases.
import vectors { vec2 }
import ../craft_badge { Badge }
import ../rules/craft { Craft }
import ../rules/sea
import ../words
import ./camera
import ./paths

const shoals = north_of(sea.shoal_line)
const land = north_of(sea.shoreline)

// The samples are closest together in the middle of the chart, where people zoom in.
fn north_of(curve: fn(F64) -> F64) -> Text {
  eastings = List.filled_by(801, i => 50.0 * (F64(i - 400) / 110.0).sinh())
  edge = eastings.map(east => vec2(east, curve(east)))
  paths.polygon(edge + [vec2(2000.0, 2000.0), vec2(-2000.0, 2000.0)])
}

// What's afloat is drawn over the shoals, but under the land.
pub view Coast(children: view()) {
  <path class="shoals" d={shoals}/>
  children()
  <path class="land" d={land}/>
}

pub view Grid() {
  live step =
    [1, 2, 5, 10, 20].first_where(miles => F64(miles) * camera.place.scale >= 70.0) else 50
  live south_west = camera.to_sea(0.0, camera.size.y)
  live north_east = camera.to_sea(camera.size.x, 0.0)

  <g class="grid" aria-hidden="true">
    for east in multiples(@step, @south_west.x, @north_east.x) {
      x = camera.to_screen(vec2(F64(east), 0.0)).x
      <line x1={x} x2={x} y1="0" y2={camera.size.y}/>
      <text x={x + 4.0} y="14">{words.easting(east)}</text>
    }
    for north in multiples(@step, @south_west.y, @north_east.y) {
      y = camera.to_screen(vec2(0.0, F64(north))).y
      <line x1="0" x2={camera.size.x} y1={y} y2={y}/>
      if y > 36.0 { <text x="5" y={y - 4.0}>{words.northing(north)}</text> }
    }
  </g>
}

fn multiples(step: Int, low: F64, high: F64) -> List<Int> {
  first = (low / F64(step)).ceil().to_int_clamped()
  last = (high / F64(step)).floor().to_int_clamped()
  List.filled_by(last + 1 - first, i => (first + i) * step)
}

expect multiples(10, -14.0, 20.0) == [-10, 0, 10, 20]
expect multiples(10, 3.0, 4.0).is_empty()

pub view Bases() {
  for craft in Craft.all {
    <g class="base {craft.name}" transform={paths.translate(camera.to_screen(craft.base()))}>
      <Badge craft={craft}/>
      <text y="28">{craft.base_name()}</text>
    </g>
  }
}
