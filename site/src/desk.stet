// The exercise that's on the trainee's desk, all that follows from it, and the ways to change it.
import storage
import extra/undo
import ./playback
import ./rules/advice
import ./rules/cloud
import ./rules/craft { Craft }
import ./rules/exercise { Exercise }
import ./rules/plan
import ./rules/presets { presets }
import ./rules/scenario { Scenario }
import ./rules/search_box { SearchBox }
import ./rules/truth

const first_exercise = Exercise { scenario: presets[0].scenario }

live saved = storage.slot("exercise", first_exercise, on.outside_change: follow_other_tab())
live kept = @saved.value

// Whether there's anything on the desk but one of the page's own exercises, untouched.
pub live has_work = presets.all(preset => @kept != Exercise { scenario: preset.scenario })

var history = undo.History<Exercise>.new()
pub live can_undo = @history.can_undo()
pub live can_redo = @history.can_redo()

// What the exercise would become if the drag that's under way ended now.
var trial: Exercise? = none

pub live is_trying = @trial is not none
pub live current = @trial else @kept

// The craft whose box has handles, and whose figures are open.
pub var selected: Craft? = none

// These are apart from `current`, so that moving a box doesn't work the drift out again.
pub live scenario = @current.scenario
pub live empty_searches = @current.empty_searches
pub live hour = @current.hour()

pub live wakes = exercise.wakes_for(@scenario)
pub live clouds = exercise.clouds(@scenario, @empty_searches, @wakes)

// The cloud that the present search is planned over.
pub live spots = exercise.drifted(@clouds[@empty_searches.size], @wakes, @hour)
pub live sweeps = plan.sweeps(@current.plan, @scenario)
pub live prospect = cloud.prospect(@spots, @sweeps)

pub live is_over = @current.stage != :planning
live searches_made = @current.searches_made()
pub live log = exercise.log(@scenario, @searches_made, @wakes)

pub live real_wake = truth.real_wake(@scenario, @empty_searches, @wakes)

pub live minutes_to_find = if @is_over {
  truth.minutes_to_find(@current, @real_wake.course_from(@hour))
} else {
  none
}

// The latest time that the chart has reached, from which it may be looking back.
live minutes_on = if @is_over { @minutes_to_find else 0.0 } else { playback.minutes_on }
pub live latest_hours = F64(@hour) + @minutes_on / 60.0

// The cloud as it's drawn, which may be at an earlier hour, before some of the searches.
pub live shown_hours = playback.hours else @latest_hours
pub live shown_minutes_out = (@shown_hours - F64(@hour)) * 60.0
pub live shows_plan = @shown_minutes_out >= 0.0
pub live shown_searches = min(@empty_searches.size, exercise.searches_due(@scenario, @shown_hours))
pub live shown_dots = exercise.dots_at(@clouds[@shown_searches], @wakes, @shown_hours)

// A look ahead outlasts any change to the boxes, but not one of search or exercise, from any tab.
task stop_looking_ahead {
  restart on @scenario, @empty_searches, @is_over

  playback.move_on_to(0.0)
}

pub fn replay(from_hours: F64) {
  playback.move_on_to(0.0)
  playback.play(from_hours, @latest_hours)
}

pub fn select(craft: Craft?) {
  @selected = craft
  playback.rest_at(none)
}

// Every change ends here.
fn save(take next: Exercise) {
  @saved.set(next)
  @trial = none
  playback.rest_at(none)
}

// Makes a change that can be undone.
fn keep(take next: Exercise) {
  if next != @kept { @history.record(@kept) }
  save(next)
}

pub fn step_back() {
  var next = @kept
  if @history.undo(edit next) { save(next) }
}

pub fn step_forward() {
  var next = @kept
  if @history.redo(edit next) { save(next) }
}

// An undo here, or the end of a drag, would erase what the other tab has done.
fn follow_other_tab() {
  @history.clear()
  @trial = none
  playback.rest_at(none)
}

pub fn keep_trial() { keep(@current) }

pub fn drop_trial() { @trial = none }

pub fn try_box(craft: Craft, box: SearchBox) {
  @trial = @kept.with_box(craft, box)
  select(craft)
}

pub fn set_box(craft: Craft, box: SearchBox) {
  try_box(craft, box)
  keep_trial()
}

// Selects a craft, and gives it a box if it has none.
pub fn send(craft: Craft) {
  if not @is_over {
    set_box(craft, @kept.plan.get(craft) else advice.first_box(craft, @spots))
  }
}

pub fn recall(craft: Craft) { keep(@kept.with_box(craft, none)) }

pub fn try_scenario(changed: Scenario) {
  @trial = @kept.with_scenario(changed)
  playback.rest_at(none)
}

pub fn set_scenario(changed: Scenario) {
  try_scenario(changed)
  keep_trial()
}

pub fn mark_empty() {
  // The cloud drifts on from where it has got to.
  reached = @latest_hours
  var next = @current
  next.mark_empty()
  keep(next)
  playback.move_on_to(0.0)
  playback.drift_on(reached, @latest_hours)
}

pub fn mark_found(finder: Craft) { keep(Exercise { ..@kept, stage: :found(finder) }) }

pub fn begin(chosen: Scenario) {
  keep(Exercise { scenario: chosen })
  replay(0.0)
}
