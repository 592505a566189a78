// The real raft, which the trainee can't see. It's one of the cloud's own rafts, and each craft has
// just its stated chance of spotting it, so the chance that's shown for a plan is the true one.
import random
import ./chance { certain }
import ./craft { Craft }
import ./drift { Wake }
import ./exercise { Exercise }
import ./plan
import ./scenario { Scenario }
import ./sea { Point }
import ./sortie { Sortie }

pub data Sighting { craft: Craft, minutes_out: F64 }

pub fn real_wake(scenario: Scenario, wakes: [Wake]) -> Wake {
  var rng = random.new(-scenario.seed)
  wakes[rng.below(wakes.size)]
}

// The first craft of the exercise's plan to spot a raft at this position, if any does.
pub fn sighting(exercise: Exercise, raft: Point) -> Sighting? {
  sightings = plan.sorties(exercise.plan)
    .filter(sortie => would_see(sortie, exercise, raft))
    .map(sortie => Sighting {
      craft: sortie.craft,
      minutes_out: sortie.route.closest_approach(raft),
    })

  sightings.min_by(seen => seen.minutes_out)
}

// The lookouts' luck is fixed by the seed, so launching the same plan again changes nothing.
fn would_see(sortie: Sortie, exercise: Exercise, raft: Point) -> Bool {
  watch = exercise.empty_searches.size * Craft.all.size + Int(sortie.craft)
  var luck = random.stream(exercise.scenario.seed, watch + 1)
  sweep = plan.sweep(sortie, exercise.scenario)
  sweep.footprint.covers(raft) and luck.below(certain) < sweep.detection
}
