// The time that the chart shows, and all that starts or ends a move away from the search's hour.
import ./desk
import ./rules/exercise

pub type Mode =
  | planning
  | debrief

  // Ends with its launch, and goes on unseen during a look back.
  | following_launch

  // Ends at a launch or a replay, or when the search or the exercise changes, in any tab. It
  // outlasts any change to the boxes.
  | looking_ahead

  // These two end at any change to the exercise, in any tab, at a selection or a tap on the water,
  // and when they've played to their end.
  | looking_back
  | drifting_on

// The hours are counted from the last position.
data Time { mode: Mode, hours: F64 }

// How long the craft have been out, during a launch.
pub var launch_minutes: F64? = none

// The search's hour, or in the debrief the moment when the exercise ended.
pub live resting_hours = F64(desk.hour) + (desk.minutes_to_find else 0.0) / 60.0

live present = if desk.is_over {
  Time { mode: :debrief, hours: @resting_hours }
} else if @launch_minutes is some(minutes) {
  Time { mode: :following_launch, hours: @resting_hours + minutes / 60.0 }
} else {
  Time { mode: :planning, hours: @resting_hours }
}

// A look back, a look ahead or a drift on, which is shown in place of the present. Each replaces
// any other, and so moving the timeline ends whichever there was.
var detour: Time? = none

live shown = @detour else @present
pub live mode = @shown.mode
pub live shown_hours = @shown.hours

// The latest time that the chart has got to, from which it may be looking back.
pub live reached_hours = if @mode == :looking_ahead { @shown_hours } else { @present.hours }

// The cloud as it's drawn, which may be at an earlier hour, before some of the searches.
pub live shown_minutes_out = (@shown_hours - F64(desk.hour)) * 60.0
pub live shows_plan = @shown_minutes_out >= 0.0

pub live shown_searches =
  min(desk.empty_searches.size, exercise.searches_due(desk.scenario, @shown_hours))

pub live shown_dots =
  exercise.dots_at(desk.weight_history[@shown_searches], desk.wakes, @shown_hours)

// There's no looking ahead of a launch, or of the debrief.
pub fn slide_to(hours: F64) {
  play.stop()
  @detour = if hours < @present.hours {
    Time { mode: :looking_back, hours }
  } else if hours > @present.hours and @present.mode == :planning {
    Time { mode: :looking_ahead, hours }
  } else {
    none
  }
}

pub fn end_look_back_or_drift() {
  play.stop()
  if @mode is :looking_back | :drifting_on { @detour = none }
}

pub fn end_look_ahead() {
  if @mode == :looking_ahead { @detour = none }
}

task end_look_ahead_with_its_search {
  restart on desk.scenario, desk.empty_searches, desk.is_over

  end_look_ahead()
}

pub fn follow_launch(minutes: F64) { @launch_minutes = minutes }

pub fn end_launch() { @launch_minutes = none }

pub fn replay_from_start() { play(Time { mode: :looking_back, hours: 0.0 }) }

// A look back or a drift on is played from where it has got to.
pub fn replay() {
  if @mode is :looking_back | :drifting_on { play(@shown) } else { replay_from_start() }
}

pub fn drift_on(from_hours: F64) { play(Time { mode: :drifting_on, hours: from_hours }) }

pub fn is_motion_reduced() -> Bool { Window.matches_media("(prefers-reduced-motion: reduce)") }

// Waits for a moment, so that the first hour can be taken in, and then runs to the resting hour.
action play(from: Time) {
  restart if running

  hours_to_go = @resting_hours - from.hours
  if hours_to_go > 0.0 and not is_motion_reduced() {
    @detour = from
    await sleep(900ms)
    start = await Window.next_frame()
    length_ms = 1000.0 + 100.0 * hours_to_go
    loop {
      now = await Window.next_frame()
      progress = (now - start) / length_ms
      if progress >= 1.0 { break }
      eased = progress * progress * (3.0 - 2.0 * progress)
      @detour = Time { ..from, hours: from.hours + hours_to_go * eased }
    }
  }

  @detour = none
}
