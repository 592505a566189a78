// The exercise that's on the trainee's desk, all that follows from it, and the ways to change it.
import storage
import extra/undo
import ./clock
import ./rules/advice
import ./rules/cloud
import ./rules/craft { Craft }
import ./rules/exercise { Exercise }
import ./rules/plan
import ./rules/presets { presets }
import ./rules/scenario { Scenario }
import ./rules/search_box { SearchBox }
import ./rules/truth

const first_exercise = Exercise { scenario: presets[0].scenario }

live saved = storage.slot("exercise", first_exercise, on.outside_change: follow_other_tab())
live kept = @saved.value

// Whether there's anything on the desk but one of the page's own exercises, untouched.
pub live has_work = presets.all(preset => @kept != Exercise { scenario: preset.scenario })

var history = undo.History<Exercise>.new()
pub live can_undo = @history.can_undo()
pub live can_redo = @history.can_redo()

// What the exercise would become if the drag that's under way ended now.
var trial: Exercise? = none

pub live is_trying = @trial is not none
pub live current = @trial else @kept

// The craft whose box has handles, and whose figures are open.
pub var selected: Craft? = none

// These are apart from `current`, so that moving a box doesn't work the drift out again.
pub live scenario = @current.scenario
pub live empty_searches = @current.empty_searches
pub live hour = @current.hour()

pub live wakes = exercise.wakes_for(@scenario)
pub live weight_history = exercise.weight_history(@scenario, @empty_searches, @wakes)

// The cloud that the present search is planned over.
pub live spots = exercise.spots_at(@weight_history[@empty_searches.size], @wakes, @hour)
pub live sweeps = plan.sweeps(@current.plan, @scenario)
pub live prospect = cloud.prospect(@spots, @sweeps)

pub live is_over = @current.stage != :planning
live searches_made = @current.searches_made()
pub live log = exercise.log(@scenario, @searches_made, @wakes)

pub live real_wake = truth.real_wake(@scenario, @empty_searches, @wakes)

pub live minutes_to_find = if @is_over {
  truth.minutes_to_find(@current, @real_wake.course_from(@hour))
} else {
  none
}

pub fn select(craft: Craft?) {
  @selected = craft
  clock.end_look_back_or_drift()
}

// Every change ends here.
fn save(take next: Exercise) {
  @saved.set(next)
  @trial = none
  clock.end_look_back_or_drift()
}

// Makes a change that can be undone.
fn keep(take next: Exercise) {
  if next != @kept { @history.record(@kept) }
  save(next)
}

pub fn step_back() {
  var next = @kept
  if @history.undo(edit next) { save(next) }
}

pub fn step_forward() {
  var next = @kept
  if @history.redo(edit next) { save(next) }
}

// An undo here, or the end of a drag, would erase what the other tab has done.
fn follow_other_tab() {
  @history.clear()
  @trial = none
  clock.end_look_back_or_drift()
}

pub fn keep_trial() { keep(@current) }

pub fn drop_trial() { @trial = none }

pub fn try_box(craft: Craft, box: SearchBox) {
  @trial = @kept.with_box(craft, box)
  select(craft)
}

pub fn set_box(craft: Craft, box: SearchBox) {
  try_box(craft, box)
  keep_trial()
}

// Selects a craft, and gives it a box if it has none.
pub fn send(craft: Craft) {
  if not @is_over {
    set_box(craft, @kept.plan.get(craft) else advice.first_box(craft, @spots))
  }
}

pub fn recall(craft: Craft) { keep(@kept.with_box(craft, none)) }

pub fn try_scenario(changed: Scenario) {
  @trial = @kept.with_scenario(changed)
  clock.end_look_back_or_drift()
}

pub fn set_scenario(changed: Scenario) {
  try_scenario(changed)
  keep_trial()
}

pub fn mark_empty() {
  // The cloud drifts on from where it has got to.
  reached = clock.reached_hours
  var next = @current
  next.mark_empty()
  keep(next)
  clock.drift_on(reached)
}

pub fn mark_found(finder: Craft) { keep(Exercise { ..@kept, stage: :found(finder) }) }

pub fn begin(chosen: Scenario) {
  keep(Exercise { scenario: chosen })
  clock.replay_from_start()
}
