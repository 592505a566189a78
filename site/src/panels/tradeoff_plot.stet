// A plot of one craft's odds against the area of its box.
import vectors { vec2 }
import ../chart/paths
import ../desk
import ../rules/chance { Chance, certain }
import ../rules/estimate { Estimator }
import ../rules/sortie { Sortie }
import ../rules/tradeoff { RatedBox, areas }
import ../words

const left = 32.0
const right = 346.0
const top = 6.0
const bottom = 92.0

// Areas are on a log scale. One that's off the scale is drawn at its end.
fn x_of(area: F64) -> F64 {
  share = (area / areas[0]).ln() / (areas[areas.size - 1] / areas[0]).ln()
  left + (right - left) * share.clamp(0.0, 1.0)
}

fn y_of(odds: Chance) -> F64 { bottom - (bottom - top) * F64(odds) / F64(certain) }

fn line(sizes: [RatedBox], figure: fn(RatedBox) -> Chance) -> Text {
  paths.line(sizes.map(rated => vec2(x_of(rated.box.area()), y_of(figure(rated)))))
}

pub view TradeoffPlot(sortie: Sortie, now: RatedBox) {
  live estimator = Estimator(desk.spots)
  live sizes = tradeoff.curve(sortie, desk.scenario, @estimator)
  live peak: RatedBox = @sizes.max_by(rated => rated.prospect.success) else now

  <svg
    class="tradeoff"
    viewBox="0 0 352 108"
    role="img"
    aria-label="Those three chances, by the box's area"
  >
    <Axes/>
    <path class="passed" d={line(@sizes, rated => rated.prospect.passed)}/>
    <path class="seen" d={line(@sizes, rated => rated.seen_if_passed())}/>
    <path class="found" d={line(@sizes, rated => rated.prospect.success)}/>
    <line class="now" x1={x_of(now.box.area())} x2={x_of(now.box.area())} y1={top} y2={bottom}/>
    <circle cx={x_of(now.box.area())} cy={y_of(now.prospect.success)} r="4"/>
  </svg>
  <ul class="curves">
    <li class="for-passed">"Raft passed"</li>
    <li class="for-seen">"Seen if passed"</li>
    <li class="for-found">"Success"</li>
  </ul>
  <p class="peak">
    if @peak.prospect.success > now.prospect.success {
      "On its own, it peaks at {words.percent(@peak.prospect.success)} with {@peak.box.area().to_fixed(0)} nm². "
      <button class="link" on.click={desk.set_box(sortie.craft, @peak.box)}>"Resize"</button>
    } else {
      "At {now.box.area().to_fixed(0)} nm², it's at the peak of its curve."
    }
  </p>
}

view Axes() {
  for percent in [0, 50, 100] {
    y = y_of(percent * 100)
    <line x1={left} x2={right} y1={y} y2={y}/>
    <text x={left - 5.0} y={y + 3.0} text-anchor="end">"{percent}%"</text>
  }
  for area in [30, 100, 300, 1000] {
    <text x={x_of(F64(area))} y={bottom + 13.0} text-anchor="middle">"{area} nm²"</text>
  }
}
