import vectors { vec2 }
import ./cloud { Spot }
import ./samples { flat_calm }
import ./search_box { SearchBox }

fn two_aircraft(scenario: Scenario) -> Exercise {
  var planned = Exercise { scenario }
  planned.plan[:helicopter] = SearchBox(vec2(-5.0, 0.0), 14.0, 14.0, 0)
  planned.plan[:plane] = SearchBox(vec2(0.0, 7.0), 18.0, 18.0, 30)
  planned
}

test "over many seeds, the raft is found as often as the plan's chance says" {
  wakes = drift.wakes(flat_calm, 10)
  var found = 0
  for seed in 1..=2000 {
    scenario = Scenario { ..flat_calm, seed }
    raft = real_wake(scenario, wakes).at(10.0)
    if sighting(two_aircraft(scenario), raft) is not none { found += 1 }
  }

  sweeps = plan.sweeps(two_aircraft(flat_calm).plan, flat_calm)
  stated = cloud.chance_of_success(wakes.map(wake => Spot { position: wake.at(10.0) }), sweeps)

  // Three standard deviations of 2000 tries come to about 3%.
  expect (found * certain / 2000 - stated).abs() < 330
}

test "a raft outside every box is never spotted" {
  scenario = Scenario { ..flat_calm, seed: each(1..=20) }
  expect sighting(two_aircraft(scenario), vec2(8.0, -8.0)) is none
}
