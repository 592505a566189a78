// The real raft, which the trainee can't see. It's one of the cloud's own rafts, and each craft has
// just its stated chance of spotting it, so the chance that's shown for a plan is the true one.
import random
import ./chance { certain }
import ./craft { Craft }
import ./drift { Wake }
import ./exercise { Exercise }
import ./plan { Plan }
import ./scenario { Scenario, Seed }
import ./sea { Point }
import ./sortie { Sortie }

pub data Sighting { craft: Craft, minutes_out: F64 }

// A search may have been marked as empty though it would have seen the raft. The raft is then drawn
// again, from the cloud that the search left, so that it's always as likely to be at each point as
// the chart says.
pub fn real_wake(scenario: Scenario, empty_searches: [Plan], wakes: [Wake]) -> Wake uses nothing {
  var rng = random.new(-scenario.seed)
  var real = rng.below(wakes.size)
  for index, search in empty_searches {
    earlier = Exercise { scenario, empty_searches: copy empty_searches[..index], plan: search }
    if sighting(earlier, wakes[real].at(F64(earlier.hour()))) is none { continue }
    left = exercise.clouds(scenario, empty_searches, wakes)[index + 1]
    real = rng.weighted(left.map(spot => F64(spot.weight))) else panic("every weight is positive")
  }

  wakes[real]
}

// The first craft of the exercise's plan to spot a raft at this position, if any does.
pub fn sighting(exercise: Exercise, raft: Point) -> Sighting? uses nothing {
  claim (result is none)
    == every sortie in plan.sorties(exercise.plan) { not would_see(sortie, exercise, raft) }

  // The craft that gets the credit is one that saw it.
  claim if result is some(seen) {
    any sortie in plan.sorties(exercise.plan) {
      sortie.craft == seen.craft and would_see(sortie, exercise, raft)
    }
  }

  spotters = plan.sorties(exercise.plan).filter(sortie => would_see(sortie, exercise, raft))
  first = try spotters.min_by(sortie => sortie.route.closest_approach(raft))
  prove would_see(first, exercise, raft)
  Sighting { craft: first.craft, minutes_out: first.route.closest_approach(raft) }
}

fn would_see(sortie: Sortie, exercise: Exercise, raft: Point) -> Bool {
  spec own_luck = luck(exercise.scenario.seed, watch_of(exercise.empty_searches.size, sortie.craft))
  claim result
    == (sortie.box.footprint().covers(raft)
      and own_luck < plan.detection(sortie, exercise.scenario))

  watch = watch_of(exercise.empty_searches.size, sortie.craft)
  sweep = plan.sweep(sortie, exercise.scenario)
  sweep.footprint.covers(raft) and luck(exercise.scenario.seed, watch) < sweep.detection
}

// The lookouts' luck is fixed by the seed, so launching the same plan again changes nothing.
fn luck(seed: Seed, watch: Int) -> Int {
  var rng = random.stream(seed, watch + 1)
  rng.below(certain)
}

// A watch is one craft's part in one search.
fn watch_of(search: Size, craft: Craft) -> Int { search * Craft.all.size + Int(craft) }

// If two watches shared their luck, a miss in one would make a miss in the other likelier, and the
// chance that's shown would be too high.
pub proof fn no_luck_is_shared(search: Size, craft: Craft, other_search: Size, other_craft: Craft) {
  claim if watch_of(search, craft) == watch_of(other_search, other_craft) {
    search == other_search and craft == other_craft
  }
}
