// The real raft, which the trainee can't see. It's one of the cloud's own rafts, and each craft has
// just its stated chance of spotting it, so the chance that's shown for a plan is the true one.
import random
import ./chance { certain }
import ./craft { Craft }
import ./drift { Wake }
import ./exercise { Exercise }
import ./passes { Course }
import ./plan { Plan }
import ./scenario { Scenario, Seed }
import ./sortie { Sortie }

pub data Sighting { craft: Craft, minutes_out: F64 }

// A search may have been marked as empty though it would have seen the raft. The raft is then drawn
// again, from the cloud that the search left, so that it's always as likely to be at each point as
// the chart says.
pub fn real_wake(scenario: Scenario, empty_searches: [Plan], wakes: [Wake]) -> Wake uses nothing {
  var rng = random.new(-scenario.seed)
  var real = rng.below(wakes.size)
  for index, search in empty_searches {
    earlier = Exercise { scenario, empty_searches: copy empty_searches[..index], plan: search }
    if sighting(earlier, wakes[real].course_from(earlier.hour())) is none { continue }
    left = exercise.weight_history(scenario, empty_searches, wakes)[index + 1]
    real = rng.weighted(left.map(weight => F64(weight))) else panic("every weight is positive")
  }

  wakes[real]
}

// The earliest sighting of a raft on this course by the exercise's plan, if there's any.
pub fn sighting(exercise: Exercise, raft: Course) -> Sighting? uses nothing {
  claim (result is none)
    == every sortie in plan.sorties(exercise.plan) { sighting_by(sortie, exercise, raft) is none }

  // The craft that gets the credit is one that saw it.
  claim if result is some(seen) {
    any sortie in plan.sorties(exercise.plan) {
      identical(sighting_by(sortie, exercise, raft), some(seen))
    }
  }

  // No craft saw it sooner.
  claim every sortie in plan.sorties(exercise.plan) {
    if result is some(first) and sighting_by(sortie, exercise, raft) is some(other) {
      not (other.minutes_out < first.minutes_out)
    }
  }

  plan.sorties(exercise.plan)
    .filter_map(sortie => sighting_by(sortie, exercise, raft))
    .min_by(seen => seen.minutes_out)
}

// How long after the launch the raft was found. A find that was saved under older rules has no
// time, unless these rules give it to the same craft.
pub fn minutes_to_find(exercise: Exercise, raft: Course) -> F64? {
  :found(finder) = exercise.stage else return none
  seen = try sighting(exercise, raft)
  if seen.craft == finder { seen.minutes_out } else { none }
}

// One draw settles all of a craft's passes. It sees the raft at the first pass that brings its
// chance so far above that draw, which comes to the same as a draw for each.
fn sighting_by(sortie: Sortie, exercise: Exercise, raft: Course) -> Sighting? {
  spec stated = plan.sweep(sortie, exercise.scenario)
  spec draw = luck(exercise.scenario.seed, watch_of(exercise.empty_searches.size, sortie.craft))
  claim (result is not none) == (draw < stated.detection_of(raft))

  // A raft is seen only at a pass.
  claim if result is some(seen) {
    seen.craft == sortie.craft and any pass in stated.schedule.passes(raft) {
      identical(seen.minutes_out, pass.hours * 60.0)
    }
  }

  own_luck = luck(exercise.scenario.seed, watch_of(exercise.empty_searches.size, sortie.craft))
  sweep = plan.sweep(sortie, exercise.scenario)
  for earlier, pass in sweep.schedule.passes(raft) {
    invariant own_luck >= chance.repeated(sweep.detection, earlier)

    if own_luck < chance.repeated(sweep.detection, earlier + 1) {
      proof chance.more_passes_see_more(sweep.detection, earlier + 1, sweep.passes(raft))
      return Sighting { craft: sortie.craft, minutes_out: pass.hours * 60.0 }
    }
  }

  none
}

// The lookouts' luck is fixed by the seed, so launching the same plan again changes nothing.
fn luck(seed: Seed, watch: Int) -> Int {
  var rng = random.stream(seed, watch + 1)
  rng.below(certain)
}

// A watch is one craft's part in one search.
fn watch_of(search: Size, craft: Craft) -> Int { search * Craft.all.size + Int(craft) }

// If two watches shared their luck, a miss in one would make a miss in the other likelier, and the
// chance that's shown would be too high.
pub proof fn no_luck_is_shared(search: Size, craft: Craft, other_search: Size, other_craft: Craft) {
  claim if watch_of(search, craft) == watch_of(other_search, other_craft) {
    search == other_search and craft == other_craft
  }
}
