// Carries a plan out against the hidden raft.
import widgets/toasts
import ./clock
import ./desk
import ./rules/plan
import ./rules/truth { Sighting }

pub live is_under_way = clock.launch_minutes is not none
var is_hurried = false

pub action launch() {
  skip if running

  // A box that's still being dragged is launched where it lies.
  desk.keep_trial()
  launched = desk.current
  if not launched.can_search() { return }
  desk.select(none)
  clock.end_look_ahead()
  sighting = truth.sighting(launched, desk.real_wake.course_from(desk.hour))
  last_home = plan.sorties(launched.plan).map(sortie => sortie.route.minutes()).max() else 0
  await run_clock_to(sighting?.minutes_out else F64(last_home))

  // The result belongs to the plan that was launched, and to no other.
  if desk.current == launched { report(sighting) }
  clock.end_launch()
}

fn report(sighting: Sighting?) {
  if sighting is some(seen) {
    desk.mark_found(seen.craft)
  } else {
    desk.mark_empty()
    toasts.show("Nothing was sighted, so the search is marked as empty.")
  }
}

// The clock speeds up as it goes, since the boats are still out long after the aircraft are home.
fn run_clock_to(end: F64) {
  @is_hurried = clock.is_motion_reduced()
  var minutes = 0.0, last_frame: F64? = none
  while minutes < end and not @is_hurried {
    clock.follow_launch(minutes)
    now = await Window.next_frame()
    minutes += (now - (last_frame else now)) / 1000.0 * (20.0 + minutes / 5.0)
    last_frame = now
  }
}

pub fn hurry() { @is_hurried = true }
