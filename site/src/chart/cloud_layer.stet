// The cloud, and the last position that it drifted from.
import ../clock
import ../desk
import ../rules/cloud { Dot, Spot, Sweep }
import ../rules/density { Density }
import ../rules/plan
import ./camera
import ./paths

pub const shaded_percents = [50, 80, 95]

pub view Shading() {
  live smooth = Density(clock.shown_dots)

  for percent in shaded_percents.reversed() {
    tiles = @smooth.likeliest(F64(percent) / 100.0, clock.shown_dots)
    <path class="shading holds-{percent}" d={tiles.map(tile => paths.polygon(tile)).join("")}/>
  }
}

const band_count = 5

// One dot's path data, and its band, by how its weight compares with the heaviest.
data Mark { path: Text, band: Int }

fn marks(dots: [Dot]) -> List<Mark> {
  heaviest = dots.map(dot => dot.weight).max() else return []
  dots.map(dot => Mark {
    path: paths.dot(dot.position),
    band: Int((dot.weight * band_count + heaviest - 1) / heaviest),
  })
}

// One path for each band's dots that the sweep passes, and one for the rest.
fn joined(all: [Mark], spots: [Spot], sweep: Sweep?) -> List<(Int, Bool, Text)> {
  var found = Map<(Int, Bool), Text>()
  for i, mark in all {
    is_passed = sweep is some(swept) and swept.passes(spots[i].course) > 0
    found.get_or_insert((mark.band, is_passed), "").add(mark.path)
  }

  found.map(((band, is_passed), path) => (band, is_passed, path))
}

fn selected_sweep() -> Sweep? {
  craft = try desk.selected
  plan.sweep(try plan.sortie_for(craft, try desk.current.plan.get(craft)), desk.scenario)
}

pub view Dots() {
  live all = marks(clock.shown_dots)
  live sweep = if clock.shows_plan { selected_sweep() } else { none }
  live drawn = joined(@all, desk.spots, @sweep)

  <g
    class={desk.selected?.name}
    stroke-width={(camera.place.scale / 7.0).clamp(1.8, 3.2) / camera.place.scale}
  >
    for (band, is_passed, dots) in @drawn key (band, is_passed) {
      <path
        class="dots band-{band}"
        class.is-passed={is_passed}
        d={dots}
        stroke-opacity={F64(band) / F64(band_count)}
      />
    }
  </g>
}

pub view LastPosition() {
  <g
    class="last-position"
    transform={paths.translate(camera.to_screen(desk.scenario.last_position()))}
  >
    <circle r="7"/>
    <path d="M-12 0H12M0-12V12"/>
    <text y="-18">"Last position"</text>
  </g>
}
