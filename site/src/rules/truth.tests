import vectors { vec2 }
import ./cloud { Spot }
import ./samples { flat_calm }
import ./search_box { SearchBox }

fn two_aircraft(scenario: Scenario) -> Exercise {
  var planned = Exercise { scenario }
  planned.plan[:helicopter] = SearchBox(vec2(-5.0, 0.0), 14.0, 14.0, 0)
  planned.plan[:plane] = SearchBox(vec2(0.0, 7.0), 18.0, 18.0, 30)
  planned
}

test "over many seeds, the raft is found as often as the plan's chance says" {
  wakes = drift.wakes(flat_calm, 10)
  var found = 0
  for seed in 1..=2000 {
    scenario = Scenario { ..flat_calm, seed }
    raft = real_wake(scenario, [], wakes).at(10.0)
    if sighting(two_aircraft(scenario), raft) is not none { found += 1 }
  }

  sweeps = plan.sweeps(two_aircraft(flat_calm).plan, flat_calm)
  stated = cloud.chance_of_success(wakes.map(wake => Spot { position: wake.at(10.0) }), sweeps)

  // Three standard deviations of 2000 tries come to about 3%.
  expect (found * certain / 2000 - stated).abs() < 330
}

// Each search overlaps the one before, and takes in some new water.
fn nth_search(index: Int) -> Plan {
  craft: Craft = if index % 2 == 0 { :helicopter } else { :plane }
  Map.of([craft], sent => (sent, SearchBox(vec2(F64(index) - 2.0, 0.0), 12.0, 9.0, 0)))
}

fn is_found(planned: Exercise, wakes: [Wake]) -> Bool {
  wake = real_wake(planned.scenario, planned.empty_searches, wakes)
  sighting(planned, wake.at(F64(planned.hour()))) is not none
}

type Step = mark | launch

test "every launch has its stated chance, whether earlier searches were launched or marked" {
  set_time_limit(120s)
  steps = [each(Step.all), each(Step.all), each(Step.all), each(Step.all), Step.launch]
  wakes = exercise.wakes_for(flat_calm)[..100]
  searches = List.filled_by(5, index => nth_search(index))
  var tried = [0; 5], found = [0; 5]
  for seed in 1..=1500 {
    var played = Exercise { scenario: Scenario { ..flat_calm, seed } }
    for index, step in steps {
      played.plan = searches[index]
      if step == :launch { tried[index] += 1 }
      if step == :launch and is_found(played, wakes) {
        found[index] += 1
        break
      }

      played.mark_empty()
    }
  }

  for index, entry in exercise.log(flat_calm, searches, wakes) {
    stated = F64(entry.chance) / F64(certain)
    deviation = (stated * (1.0 - stated) * F64(tried[index])).sqrt()
    expect steps[index] == :mark or tried[index] > 200
    expect F64(found[index]).is_near(stated * F64(tried[index]), 3.5 * deviation)
  }
}

test "a search that really misses the raft leaves it where it is" {
  wakes = exercise.wakes_for(flat_calm)[..100]
  for seed in 1..=100 {
    var played = Exercise { scenario: Scenario { ..flat_calm, seed } }
    for index in 0..5 {
      played.plan = nth_search(index)
      before = real_wake(played.scenario, played.empty_searches, wakes)
      would_find = is_found(played, wakes)
      played.mark_empty()
      expect would_find or real_wake(played.scenario, played.empty_searches, wakes) == before
    }
  }
}

test "a raft outside every box is never spotted" {
  scenario = Scenario { ..flat_calm, seed: each(1..=20) }
  expect sighting(two_aircraft(scenario), vec2(8.0, -8.0)) is none
}

test "however often a craft has missed, its next search has the stated chance" {
  craft = each(Craft.all)
  box = SearchBox(vec2(0.0, 0.0), 14.0, 24.0, 0)
  search = Map.of([craft], sent => (sent, box))
  var tried = [0; 5], found = [0; 5]
  for seed in 1..=4000 {
    var repeated = Exercise { scenario: Scenario { ..flat_calm, seed } }
    for index in 0..5 {
      repeated.plan = search
      tried[index] += 1
      if sighting(repeated, box.center()) is not none {
        found[index] += 1
        break
      }

      repeated.mark_empty()
    }
  }

  stated = F64(plan.detection(Sortie.plan(craft, box), flat_calm)) / F64(certain)
  for index in 0..5 {
    deviation = (stated * (1.0 - stated) / F64(tried[index])).sqrt()
    expect tried[index] > 200
    expect (F64(found[index]) / F64(tried[index])).is_near(stated, 3.5 * deviation)
  }
}

test "of two craft that would see the raft, the one that gets there first finds it" {
  // The lifeboat has 3 miles to go, and the cutter 38.
  raft = vec2(6.0, 20.0)
  var planned = Exercise { scenario: flat_calm }
  planned.plan[:cutter] = SearchBox(raft, 1.0, 1.0, 0)
  expect sighting(planned, raft)?.craft == Craft.cutter
  planned.plan[:lifeboat] = SearchBox(raft, 1.0, 1.0, 0)
  expect sighting(planned, raft)?.craft == Craft.lifeboat
}
