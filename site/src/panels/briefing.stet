// Choosing a scenario, or inventing one.
import ../chart/camera
import ../desk
import ../rules/presets { presets }
import ../rules/scenario { Scenario }
import ./scenario_fields { ScenarioFields }

pub view Story() {
  live preset = presets.first_where(preset => preset.describes(desk.scenario))

  <hgroup>
    <h2>{@preset?.title else "Your own scenario"}</h2>
    <p>{@preset?.story else "A raft is adrift, and you have four craft to find it with."}</p>
  </hgroup>
}

fn choose(chosen: Scenario) {
  desk.begin(chosen)
  camera.show(:automatic)
}

pub view Briefing() {
  live has_begun = desk.current.has_begun()

  <div class="presets">
    for preset in presets {
      <button aria-pressed={preset.describes(desk.scenario)} on.click={choose(preset.scenario)}>
        {preset.title}
      </button>
    }
  </div>
  if @has_begun {
    <p class="locked">
      "The scenario is fixed once a search has been made."
      <button class="small" on.click={desk.begin(desk.scenario)}>"Start over"</button>
    </p>
  }
  <ScenarioFields is_locked={@has_begun}/>
}
