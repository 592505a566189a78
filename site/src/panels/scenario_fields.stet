// The sliders and fields for inventing a scenario.
import ../controls/entry { refuse }
import ../controls/slider { Slider }
import ../desk
import ../rules/scenario { Scenario, Seed, Visibility, seed_refusal }
import ../rules/sea
import ../rules/span { Span }
import ../words

pub view ScenarioFields(is_locked: Bool) {
  <fieldset disabled={is_locked}>
    <PositionFields given={desk.scenario}/>
    <WeatherFields given={desk.scenario}/>
    <OtherFields given={desk.scenario}/>
  </fieldset>
}

// The cloud follows the slider as a trial, which is kept when it's let go. It's dropped if the
// touch is canceled or the slider is taken away.
view ScenarioSlider(
  label: Str,
  at: Int,
  span: Span,
  moved_to: fn(Int) -> Scenario,
  children: view(),
) {
  var is_trying = false

  fn try_value(value: Int) {
    @is_trying = true
    desk.try_scenario(moved_to(value))
  }

  task drop_when_removed {
    on_exit(() => if @is_trying { desk.drop_trial() })
    await until false
  }

  <Slider
    label={label}
    at={at}
    low={span.low}
    high={span.high}
    on.slide={try_value(value)}
    on.release={if replace(edit @is_trying, false) { desk.keep_trial() }}
    on.cancel={if replace(edit @is_trying, false) { desk.drop_trial() }}
  >
    children()
  </Slider>
}

view PositionFields(given: Scenario) {
  <h3>"Last position"</h3>
  <ScenarioSlider
    label="East or west"
    at={given.east}
    span={scenario.east_span}
    moved_to={value => Scenario { ..given, east: value }}
  >
    {words.easting(given.east)}
  </ScenarioSlider>
  <ScenarioSlider
    label="North or south"
    at={given.north}
    span={scenario.north_span}
    moved_to={value => Scenario { ..given, north: value }}
  >
    {words.northing(given.north)}
  </ScenarioSlider>
  <ScenarioSlider
    label="Likely error"
    at={given.position_error}
    span={scenario.error_span}
    moved_to={value => Scenario { ..given, position_error: value }}
  >
    "±{given.position_error} nm"
  </ScenarioSlider>
  <ScenarioSlider
    label="Time adrift"
    at={given.hours_adrift}
    span={scenario.adrift_span}
    moved_to={value => Scenario { ..given, hours_adrift: value }}
  >
    "{given.hours_adrift} h"
  </ScenarioSlider>
}

view WeatherFields(given: Scenario) {
  <h3>"Current and weather"</h3>
  <ScenarioSlider
    label="Current toward"
    at={given.current_toward}
    span={sea.bearing_span}
    moved_to={value => Scenario { ..given, current_toward: value }}
  >
    {words.bearing(given.current_toward)}
  </ScenarioSlider>
  <ScenarioSlider
    label="Current speed"
    at={given.current_tenths}
    span={scenario.current_span}
    moved_to={value => Scenario { ..given, current_tenths: value }}
  >
    "{given.current_knots().to_fixed(1)} kn"
  </ScenarioSlider>
  <ScenarioSlider
    label="Wind from"
    at={given.wind_from}
    span={sea.bearing_span}
    moved_to={value => Scenario { ..given, wind_from: value }}
  >
    {words.bearing(given.wind_from)}
  </ScenarioSlider>
  <ScenarioSlider
    label="Wind speed"
    at={given.wind_knots}
    span={scenario.wind_span}
    moved_to={value => Scenario { ..given, wind_knots: value }}
  >
    "{given.wind_knots} kn"
  </ScenarioSlider>
  <ScenarioSlider
    label="Wind shift"
    at={given.wind_veer}
    span={scenario.veer_span}
    moved_to={value => Scenario { ..given, wind_veer: value }}
  >
    {words.wind_shift(given.wind_veer)}
  </ScenarioSlider>
}

view OtherFields(given: Scenario) {
  fn renumber(typed: Int) {
    seed = Seed.of(typed) else return refuse("Case number", seed_refusal)
    desk.set_scenario(Scenario { ..given, seed })
  }

  <label class="new-row">
    "Visibility"
    <select
      value={given.visibility}
      on.change={desk.set_scenario(Scenario { ..given, visibility: value })}
    >
      for choice in Visibility.all { <option value={choice.name}>{choice.label}</option> }
    </select>
  </label>
  <label>
    "Case number"
    <input inputmode="numeric" value={Int(given.seed)} on.change={renumber(value)}/>
  </label>
  <small>"Another case number scatters the cloud afresh, and hides the raft somewhere else."</small>
}
