// The exercise that's on the trainee's desk, all that follows from it, and the ways to change it.
import ./playback
import ./rules/cloud
import ./rules/craft { Craft }
import ./rules/exercise { Exercise }
import ./rules/plan
import ./rules/presets { presets }
import ./rules/scenario { Scenario }
import ./rules/search_box { SearchBox }

var kept = Exercise { scenario: presets[0].scenario }

// What the exercise would become if the drag that's under way ended now.
var trial: Exercise? = none

pub live is_trying = @trial is not none
pub live current = @trial else @kept

// The craft whose box has handles, and whose figures are open.
pub var selected: Craft? = none

// These are apart from `current`, so that moving a box doesn't work the drift out again.
pub live scenario = @current.scenario
pub live empty_searches = @current.empty_searches
pub live hour = @current.hour()

pub live wakes = exercise.wakes_for(@scenario)
pub live clouds = exercise.clouds(@scenario, @empty_searches, @wakes)

// The cloud that the present search is planned over.
pub live spots = exercise.drifted(@clouds[@empty_searches.size], @wakes, F64(@hour))
pub live sweeps = plan.sweeps(@current.plan, @scenario)
pub live chance = cloud.chance_of_success(@spots, @sweeps)

pub live is_over = @current.stage != :planning
live searches_made = @current.searches_made()
pub live log = exercise.log(@scenario, @searches_made, @wakes)

// The cloud as it's drawn, which may be at an earlier hour, before some of the searches.
pub live shows_present = playback.hours is none
pub live shown_hours = playback.hours else F64(@hour)
pub live shown_searches = min(@empty_searches.size, exercise.searches_due(@scenario, @shown_hours))
pub live shown_spots = exercise.drifted(@clouds[@shown_searches], @wakes, @shown_hours)

pub fn replay(from_hours: F64) { playback.play(from_hours, F64(@hour)) }

pub fn select(craft: Craft?) {
  @selected = craft
  playback.rest_at(none)
}

// Every change ends here.
fn keep(take next: Exercise) {
  @kept = next
  @trial = none
  playback.rest_at(none)
}

pub fn keep_trial() { keep(@current) }

pub fn drop_trial() { @trial = none }

pub fn try_box(craft: Craft, box: SearchBox) {
  var next = @kept
  next.plan[craft] = box
  @trial = next
  select(craft)
}

pub fn set_box(craft: Craft, box: SearchBox) {
  try_box(craft, box)
  keep_trial()
}

pub fn recall(craft: Craft) {
  var next = @kept
  _ = next.plan.swap_remove(craft)
  keep(next)
}

pub fn try_scenario(changed: Scenario) {
  @trial = Exercise { scenario: changed, plan: @kept.plan }
  playback.rest_at(none)
}

pub fn set_scenario(changed: Scenario) {
  try_scenario(changed)
  keep_trial()
}

pub fn mark_empty() {
  searched_at = F64(@hour)
  var next = @kept
  next.mark_empty()
  keep(next)
  replay(searched_at)
}

pub fn mark_found(finder: Craft) { keep(Exercise { ..@kept, stage: :found(finder) }) }

pub fn begin(chosen: Scenario) {
  keep(Exercise { scenario: chosen })
  replay(0.0)
}
