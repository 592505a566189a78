// The hour that the chart shows, with the controls to look back at the drift, or ahead of it.
import icons
import ../clock
import ../desk
import ../icon_button { IconButton }
import ../rules/exercise { hours_between_searches, most_searches }
import ../words

const step_hours = 0.25

fn up_to_a_step(hours: F64) -> F64 { (hours / step_hours).ceil() * step_hours }

pub view Timeline() {
  live search = desk.empty_searches.size + 1
  live end = if desk.is_over {
    clock.resting_hours
  } else {
    F64(desk.hour + hours_between_searches)
  }

  <div class="timeline">
    <IconButton icon={icons.play} label="Play the drift" on.click={clock.replay()}/>
    <p>
      <b>"Hour {words.hour(clock.shown_hours)}"</b>
      <span>
        match clock.mode {
          :planning | :following_launch => "Search {@search} of {most_searches}"
          :looking_back => "Looking back"
          :looking_ahead => "Looking ahead"
          :drifting_on => "Drifting on"
          :debrief => "Debrief"
        }
      </span>
    </p>
    <div class="slider">
      <i
        class="search-hour"
        style.left="calc(8px + (100% - 16px) * {F64(desk.hour) / up_to_a_step(@end)})"
      ></i>
      <input
        type="range"
        aria-label="Hour shown"
        min="0"
        max={up_to_a_step(@end)}
        step={step_hours}
        value={up_to_a_step(clock.shown_hours)}
        on.input={clock.slide_to(value)}
      />
    </div>
  </div>
}
