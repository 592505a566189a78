// Choosing a scenario, or inventing one.
import widgets/toasts
import ../chart/camera
import ../desk
import ../rules/presets { presets }
import ../rules/scenario { Scenario, Seed, Visibility, seed_refusal }
import ../words

pub view Story() {
  live preset = presets.first_where(preset => preset.describes(desk.scenario))

  <hgroup>
    <h2>{@preset?.title else "Your own scenario"}</h2>
    <p>{@preset?.story else "A raft is adrift, and you have four craft to find it with."}</p>
  </hgroup>
}

fn choose(chosen: Scenario) {
  desk.begin(chosen)
  camera.show(:automatic)
}

pub view Briefing() {
  live has_begun = desk.current.has_begun()

  <div class="presets">
    for preset in presets {
      <button aria-pressed={preset.describes(desk.scenario)} on.click={choose(preset.scenario)}>
        {preset.title}
      </button>
    }
  </div>
  if @has_begun {
    <p class="locked">
      "The scenario is fixed once a search has been made."
      <button class="small" on.click={desk.begin(desk.scenario)}>"Start over"</button>
    </p>
  }
  <fieldset disabled={@has_begun}>
    <PositionFields given={desk.scenario} on.slide={desk.try_scenario(value)}/>
    <WeatherFields given={desk.scenario} on.slide={desk.try_scenario(value)}/>
    <OtherFields given={desk.scenario} on.set={desk.set_scenario(value)}/>
  </fieldset>
}

view PositionFields(given: Scenario, on.slide: Scenario) {
  <h3>"Last position"</h3>
  <Slider
    label="East or west"
    at={given.east}
    low={-30}
    high={30}
    on.slide={on.slide(Scenario { ..given, east: value })}
  >
    {words.easting(given.east)}
  </Slider>
  <Slider
    label="North or south"
    at={given.north}
    low={-30}
    high={12}
    on.slide={on.slide(Scenario { ..given, north: value })}
  >
    {words.northing(given.north)}
  </Slider>
  <Slider
    label="Likely error"
    at={given.position_error}
    low={1}
    high={10}
    on.slide={on.slide(Scenario { ..given, position_error: value })}
  >
    "±{given.position_error} nm"
  </Slider>
  <Slider
    label="Time adrift"
    at={given.hours_adrift}
    low={2}
    high={24}
    on.slide={on.slide(Scenario { ..given, hours_adrift: value })}
  >
    "{given.hours_adrift} h"
  </Slider>
}

view WeatherFields(given: Scenario, on.slide: Scenario) {
  <h3>"Current and weather"</h3>
  <Slider
    label="Current toward"
    at={given.current_toward}
    high={359}
    on.slide={on.slide(Scenario { ..given, current_toward: value })}
  >
    {words.bearing(given.current_toward)}
  </Slider>
  <Slider
    label="Current speed"
    at={given.current_tenths}
    high={25}
    on.slide={on.slide(Scenario { ..given, current_tenths: value })}
  >
    "{given.current_knots().to_fixed(1)} kn"
  </Slider>
  <Slider
    label="Wind from"
    at={given.wind_from}
    high={359}
    on.slide={on.slide(Scenario { ..given, wind_from: value })}
  >
    {words.bearing(given.wind_from)}
  </Slider>
  <Slider
    label="Wind speed"
    at={given.wind_knots}
    high={45}
    on.slide={on.slide(Scenario { ..given, wind_knots: value })}
  >
    "{given.wind_knots} kn"
  </Slider>
  <Slider
    label="Wind shift"
    at={given.wind_veer}
    low={-6}
    high={6}
    on.slide={on.slide(Scenario { ..given, wind_veer: value })}
  >
    {words.wind_shift(given.wind_veer)}
  </Slider>
}

view OtherFields(given: Scenario, on.set: Scenario) {
  // The field holds a plain number, since one whose type has a range only says "This isn't valid."
  fn renumber(typed: Int) {
    seed = Seed.of(typed) else return toasts.show("Case number: {seed_refusal}", kind: :warning)
    on.set(Scenario { ..given, seed })
  }

  <label class="new-row">
    "Visibility"
    <select value={given.visibility} on.change={on.set(Scenario { ..given, visibility: value })}>
      for choice in Visibility.all { <option value={choice.name}>{choice.label}</option> }
    </select>
  </label>
  <label>
    "Case number"
    <input inputmode="numeric" value={Int(given.seed)} on.change={renumber(value)}/>
  </label>
  <small>"Another case number scatters the cloud afresh, and hides the raft somewhere else."</small>
}

// A finger that has landed on a slider, and may yet scroll. `aimed_at` is the value that the
// browser set as it landed.
data Landing { x: F64, y: F64, aimed_at: Int? = none, is_moving_along: Bool = false }

// The cloud follows the slider as it moves, and the change is kept when it's let go. A finger
// changes nothing until it slides along or lifts.
view Slider(label: Str, at: Int, low: Int = 0, high: Int, on.slide: Int, children: view()) {
  var landing: Landing? = none
  var is_trying = false

  // The browser goes on working a slider after a touch is canceled, so it's replaced by a new one.
  var cancels = 0

  fn press(event: PointerEvent) {
    @landing = if event.touch or event.pen {
      Landing { x: event.client_x, y: event.client_y }
    } else {
      none
    }
  }

  fn move(event: PointerEvent) {
    if edit @landing is some(finger) {
      finger.is_moving_along = (event.client_x - finger.x).abs() > (event.client_y - finger.y).abs()
    }
  }

  fn slide(to: Int) {
    if edit @landing is some(finger) and not finger.is_moving_along {
      finger.aimed_at = to
      return
    }

    @landing = none
    @is_trying = true
    on.slide(to)
  }

  fn let_go() {
    if @landing.take()?.aimed_at is some(tapped) { slide(tapped) }
    if replace(edit @is_trying, false) { desk.keep_trial() }
  }

  fn cancel() {
    @landing = none
    @cancels += 1
    if replace(edit @is_trying, false) { desk.drop_trial() }
  }

  task drop_when_removed {
    on_exit(() => if @is_trying { desk.drop_trial() })
    await until false
  }

  <label class="slider">
    <span>{label} <b>children()</b></span>
    <input
      key={@cancels}
      type="range"
      aria-label={label}
      min={low}
      max={high}
      value={at}
      on.pointerdown={press(event)}
      on.pointermove={move(event)}
      on.input={slide(value)}
      on.change={let_go()}
      on.pointerup={let_go()}
      on.pointercancel={cancel()}
    />
  </label>
}
