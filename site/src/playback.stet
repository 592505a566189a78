// Lets the chart show another time than the hour that's being planned for.

// This is none unless the chart is looking back, or drifting on.
pub var hours: F64? = none

// Whether what's playing is the drift that follows an empty search, and not a look back.
pub var is_drifting_on = false

// How far the chart has moved on from the search's hour, by looking ahead or during a launch.
pub var minutes_on = 0.0

pub fn move_on_to(minutes: F64) { @minutes_on = minutes }

pub fn is_motion_reduced() -> Bool { Window.matches_media("(prefers-reduced-motion: reduce)") }

// Rests on the first hour for a moment, so that it can be taken in, and then runs to the present.
pub action play(from: F64, present: F64) {
  restart if running

  if from < present and not is_motion_reduced() {
    @hours = from
    await sleep(900ms)
    start = await Window.next_frame()
    length_ms = 1000.0 + 100.0 * (present - from)
    loop {
      now = await Window.next_frame()
      progress = (now - start) / length_ms
      if progress >= 1.0 { break }
      eased = progress * progress * (3.0 - 2.0 * progress)
      @hours = from + (present - from) * eased
    }
  }

  @hours = none
  @is_drifting_on = false
}

pub fn drift_on(from: F64, present: F64) {
  @is_drifting_on = true
  play(from, present)
}

pub fn rest_at(wanted: F64?) {
  play.stop()
  @hours = wanted
  @is_drifting_on = false
}
