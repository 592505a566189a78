// The working behind one craft's chance, from its endurance to its tracks to its odds.
import ../desk
import ../rules/sortie { Sortie, Timing }
import ../rules/tradeoff
import ../words
import ./tradeoff_plot { TradeoffPlot }

pub view Figures(sortie: Sortie) {
  live rated = tradeoff.rate_exactly(sortie, desk.scenario, desk.spots)

  <Endurance timing={sortie.timing()}/>
  <p class="spacing">
    if sortie.box.spacing is not none {
      "You ordered "
    } else if sortie.is_at_tightest() {
      "Room for only "
    } else {
      "Time for "
    }
    <b>"{sortie.tracks.with_noun("track", "tracks")}, spaced {sortie.spacing().to_fixed(2)} nm"</b>
    ". "
    if sortie.is_wider_than_ordered() { "It can't steer them any closer. " }
    "Its lookouts sweep {sortie.craft.sweep_width(desk.scenario).to_fixed(2)} nm in this weather."
  </p>
  <dl class="product">
    <div><dt>"Raft passed"</dt><dd>{words.percent(@rated.prospect.passed)}</dd></div>
    <div><dt>"Seen if passed"</dt><dd>{words.percent(@rated.seen_if_passed())}</dd></div>
    <div><dt>"Success"</dt><dd>{words.percent(@rated.prospect.success)}</dd></div>
  </dl>
  <TradeoffPlot sortie={sortie} now={@rated}/>
}

view Endurance(timing: Timing) {
  <div class="endurance">
    <div class="bar" aria-hidden="true">
      <i class="trip" style.flex-grow={timing.out}></i>
      <i style.flex-grow={timing.searching}></i>
      <i class="trip" style.flex-grow={timing.home}></i>
      <i class="spare" style.flex-grow={timing.spare}></i>
    </div>
    <ul>
      <li>"Out {words.duration(timing.out)}"</li>
      <li>"Search {words.duration(timing.searching)}"</li>
      <li>"Home {words.duration(timing.home)}"</li>
      <li>"Spare {words.duration(timing.spare)}"</li>
    </ul>
  </div>
}
