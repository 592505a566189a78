// The hour that the chart shows, with the controls to look back at the drift, or ahead of it.
import icons
import ../desk
import ../icon_button { IconButton }
import ../mission
import ../playback
import ../rules/exercise { hours_between_searches, most_searches }
import ../words

const step_hours = 0.25

live can_look_ahead = not desk.is_over and not mission.is_under_way

fn scrub(hours: F64) {
  if @can_look_ahead { playback.move_on_to(max(hours - F64(desk.hour), 0.0) * 60.0) }
  playback.rest_at(if hours < desk.latest_hours { hours } else { none })
}

fn up_to_a_step(hours: F64) -> F64 { (hours / step_hours).ceil() * step_hours }

pub view Timeline() {
  live end = if desk.is_over { desk.latest_hours } else { F64(desk.hour + hours_between_searches) }

  <div class="timeline">
    <IconButton
      icon={icons.play}
      label="Play the drift"
      on.click={desk.replay(playback.hours else 0.0)}
    />
    <p>
      <b>"Hour {words.hour(desk.shown_hours)}"</b>
      <span>
        if playback.is_drifting_on {
          "Drifting on"
        } else if playback.hours is not none {
          "Looking back"
        } else if desk.is_over {
          "Debrief"
        } else if @can_look_ahead and playback.minutes_on > 0.0 {
          "Looking ahead"
        } else {
          "Search {desk.empty_searches.size + 1} of {most_searches}"
        }
      </span>
    </p>
    <div class="slider">
      <i
        class="search-hour"
        style.left="calc(8px + (100% - 16px) * {F64(desk.hour) / up_to_a_step(@end)})"
      ></i>
      <input
        type="range"
        aria-label="Hour shown"
        min="0"
        max={up_to_a_step(@end)}
        step={step_hours}
        value={up_to_a_step(desk.shown_hours)}
        on.input={scrub(value)}
      />
    </div>
  </div>
}
