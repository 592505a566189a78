import vectors { vec2 }
import ./cloud { Spot }
import ./plain_model { minutes_of_passes, raft_at }
import ./samples { alone, drifting, flat_calm, four_craft, still, trawler }
import ./search_box { SearchBox }
import ./sea

fn two_aircraft(scenario: Scenario) -> Exercise {
  var planned = Exercise { scenario }
  planned.plan[:helicopter] = SearchBox(vec2(-5.0, 0.0), 14.0, 14.0, 0)
  planned.plan[:plane] = SearchBox(vec2(0.0, 7.0), 18.0, 18.0, 30)
  planned
}

test "over many seeds, the raft is found as often as the plan's chance says" {
  wakes = drift.wakes(flat_calm, 16)
  var found = 0
  for seed in 1..=2000 {
    scenario = Scenario { ..flat_calm, seed }
    raft = real_wake(scenario, [], wakes).course_from(10)
    if sighting(two_aircraft(scenario), raft) is not none { found += 1 }
  }

  sweeps = plan.sweeps(two_aircraft(flat_calm).plan, flat_calm)
  stated = cloud.chance_of_success(wakes.map(wake => Spot { course: wake.course_from(10) }), sweeps)

  // Three standard deviations of 2000 tries come to about 3%.
  expect (found * certain / 2000 - stated).abs() < 330
}

// Each search overlaps the one before, and takes in some new water.
fn nth_search(index: Int) -> Plan {
  craft: Craft = if index % 2 == 0 { :helicopter } else { :plane }
  alone(craft, SearchBox(vec2(F64(index) - 2.0, 0.0), 12.0, 9.0, 0))
}

fn is_found(planned: Exercise, wakes: [Wake]) -> Bool {
  wake = real_wake(planned.scenario, planned.empty_searches, wakes)
  sighting(planned, wake.course_from(planned.hour())) is not none
}

type Step = mark | launch

test "every launch has its stated chance, whether earlier searches were launched or marked" {
  set_time_limit(120s)
  steps = [each(Step.all), each(Step.all), each(Step.all), each(Step.all), Step.launch]
  wakes = exercise.wakes_for(flat_calm)[..100]
  searches = List.filled_by(5, index => nth_search(index))
  var tried = [0; 5], found = [0; 5]
  for seed in 1..=1500 {
    var played = Exercise { scenario: Scenario { ..flat_calm, seed } }
    for index, step in steps {
      played.plan = searches[index]
      if step == :launch { tried[index] += 1 }
      if step == :launch and is_found(played, wakes) {
        found[index] += 1
        break
      }

      played.mark_empty()
    }
  }

  for index, entry in exercise.log(flat_calm, searches, wakes) {
    stated = F64(entry.chance) / F64(certain)
    deviation = (stated * (1.0 - stated) * F64(tried[index])).sqrt()
    expect steps[index] == :mark or tried[index] > 200
    expect F64(found[index]).is_near(stated * F64(tried[index]), 3.5 * deviation)
  }
}

test "a search that really misses the raft leaves it where it is" {
  wakes = exercise.wakes_for(flat_calm)[..100]
  for seed in 1..=100 {
    var played = Exercise { scenario: Scenario { ..flat_calm, seed } }
    for index in 0..5 {
      played.plan = nth_search(index)
      before = real_wake(played.scenario, played.empty_searches, wakes)
      would_find = is_found(played, wakes)
      played.mark_empty()
      expect would_find or real_wake(played.scenario, played.empty_searches, wakes) == before
    }
  }
}

test "a raft outside every box is never spotted" {
  scenario = Scenario { ..flat_calm, seed: each(1..=20) }
  expect sighting(two_aircraft(scenario), still(vec2(8.0, -8.0))) is none
}

test "however often a craft has missed, its next search has the stated chance" {
  craft = each(Craft.all)
  box = SearchBox(vec2(0.0, 0.0), 14.0, 24.0, 0)
  search = alone(craft, box)
  var tried = [0; 5], found = [0; 5]
  for seed in 1..=4000 {
    var repeated = Exercise { scenario: Scenario { ..flat_calm, seed } }
    for index in 0..5 {
      repeated.plan = search
      tried[index] += 1
      if sighting(repeated, still(box.center())) is not none {
        found[index] += 1
        break
      }

      repeated.mark_empty()
    }
  }

  stated = F64(plan.detection(Sortie.plan(craft, box), flat_calm)) / F64(certain)
  for index in 0..5 {
    deviation = (stated * (1.0 - stated) / F64(tried[index])).sqrt()
    expect tried[index] > 200
    expect (F64(found[index]) / F64(tried[index])).is_near(stated, 3.5 * deviation)
  }
}

test "of two craft that would see the raft, the one that gets there first finds it" {
  // The lifeboat has 3 miles to go, and the cutter 38.
  raft = vec2(6.0, 20.0)
  var planned = Exercise { scenario: flat_calm }
  planned.plan[:cutter] = SearchBox(raft, 1.0, 1.0, 0)
  expect sighting(planned, still(raft))?.craft == Craft.cutter
  planned.plan[:lifeboat] = SearchBox(raft, 1.0, 1.0, 0)
  expect sighting(planned, still(raft))?.craft == Craft.lifeboat
}

test "each pass has its own chance of being the one that sees the raft" {
  // This raft is passed four times, and one pass sees 51.3% of the rafts that are still unseen.
  raft = drifting(vec2(-15.2, 0.0), vec2(1.8, 0.0))
  search = alone(:cutter, SearchBox(vec2(-11.0, 0.0), 18.0, 8.0, 0))
  minutes = List.filled_by(4000, i => i + 1).filter_map(seed => {
    seen = try sighting(Exercise { scenario: Scenario { ..trawler, seed }, plan: search }, raft)
    seen.minutes_out.to_fixed(1)
  })

  var unseen = 4000
  for pass in ["40.0", "106.7", "173.3", "240.0"] {
    seen = minutes.count(minute => minute == pass)
    expect F64(seen).is_near(0.513 * F64(unseen), 3.5 * (0.25 * F64(unseen)).sqrt())
    unseen -= seen
  }

  expect minutes.size == 4000 - unseen
}

test "over a thousand cases, four craft find the raft as often as shown, and only at a pass" {
  set_time_limit(120s)
  sorties = plan.sorties(four_craft())
  var finds = 0, shown = 0
  for seed in 1..=1000 {
    scenario = Scenario { ..trawler, seed }
    wakes = drift.wakes(scenario, 18)
    spots = wakes.map(wake => Spot { course: wake.course_from(12) })
    shown += cloud.chance_of_success(spots, plan.sweeps(four_craft(), scenario))

    raft = real_wake(scenario, [], wakes).course_from(12)
    seen = sighting(Exercise { scenario, plan: four_craft() }, raft) else continue
    finds += 1
    finder = sorties.first_where(sortie => sortie.craft == seen.craft) else panic("it wasn't sent")
    expect minutes_of_passes(finder, raft).any(minutes => minutes.is_near(seen.minutes_out, 1e-6))

    // A trail that ends on a track has the base, both ends of each earlier track, and two more.
    trail = finder.route.traveled(seen.minutes_out)
    gap = raft_at(raft, seen.minutes_out) - trail[trail.size - 1]
    expect trail.size % 2 == 1 and gap.dot(sea.toward(F64(finder.box.heading))).abs() < 0.0005
    expect gap.length() <= finder.spacing() / 2.0 + 0.0005

    // No craft would have seen it sooner on its own.
    for craft, box in four_craft() {
      on_its_own = sighting(Exercise { scenario }.with_box(craft, box), raft) else continue
      expect on_its_own.minutes_out >= seen.minutes_out
    }
  }

  // The first case's own cloud gives 59%, and others differ from it by a point or two. Three
  // standard deviations of 1000 tries come to 47.
  expect 5700 < shown / 1000 < 6100 and (finds - shown / certain).abs() < 47
}
