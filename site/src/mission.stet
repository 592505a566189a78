// Carries a plan out against the hidden raft.
import widgets/toasts
import ./desk
import ./playback
import ./rules/plan
import ./rules/truth

pub var is_under_way = false
var is_hurried = false

pub action launch() {
  skip if running

  // A box that's still being dragged is launched where it lies.
  desk.keep_trial()
  launched = desk.current
  if not launched.can_search() { return }
  desk.select(none)
  playback.move_on_to(0.0)
  sighting = truth.sighting(launched, desk.real_wake.course_from(desk.hour))
  last_home = plan.sorties(launched.plan).map(sortie => sortie.route.minutes()).max() else 0
  await run_clock_to(sighting?.minutes_out else F64(last_home))

  // The result belongs to the plan that was launched, and to no other.
  if desk.current != launched { return playback.move_on_to(0.0) }
  if sighting is some(seen) {
    desk.mark_found(seen.craft)
  } else {
    desk.mark_empty()
    toasts.show("Nothing was sighted, so the search is marked as empty.")
  }
}

// The clock speeds up as it goes, since the boats are still out long after the aircraft are home.
fn run_clock_to(end: F64) {
  @is_hurried = playback.is_motion_reduced()
  @is_under_way = true
  var clock = 0.0, last_frame: F64? = none
  while clock < end and not @is_hurried {
    playback.move_on_to(clock)
    now = await Window.next_frame()
    clock += (now - (last_frame else now)) / 1000.0 * (20.0 + clock / 5.0)
    last_frame = now
  }

  @is_under_way = false
}

pub fn hurry() { @is_hurried = true }
