// The hour that the chart shows, with the controls to look back at the drift.
import icons
import ../desk
import ../icon_button { IconButton }
import ../playback
import ../rules/exercise { most_searches }

fn scrub(hour: Int) {
  playback.rest_at(if hour < desk.hour { F64(hour) } else { none })
}

pub view Timeline() {
  live hour = desk.shown_hours.floor().to_int_clamped()

  <div class="timeline">
    <IconButton
      icon={icons.play}
      label="Play the drift"
      on.click={desk.replay(playback.hours else 0.0)}
    />
    <p>
      <b>"Hour {@hour}"</b>
      <span>
        if not desk.shows_present {
          "Looking back"
        } else if desk.is_over {
          "Debrief"
        } else {
          "Search {desk.empty_searches.size + 1} of {most_searches}"
        }
      </span>
    </p>
    <input
      type="range"
      aria-label="Hour shown"
      min="0"
      max={desk.hour}
      value={@hour}
      on.input={scrub(value)}
    />
  </div>
}
