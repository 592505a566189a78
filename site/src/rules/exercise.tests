import vectors { vec2 }
import ./chance { Detection, full_weight }
import ./cloud { Sweep }
import ./craft { Craft }
import ./passes { Schedule }
import ./plain_model { chance_of_missing, minutes_of_passes }
import ./presets { presets }
import ./samples { Sketch, alone, flat_calm, four_craft, plane_box, still, trawler, with_the_drift }
import ./sea { Point }
import ./search_box { Spacing }
import ./search_box { SearchBox }
import ./sortie { Sortie }

// At 1 knot the cloud is 10 miles east for the first search, and 16 for the second.
const setting_east = Scenario { ..flat_calm, current_toward: 90, current_tenths: 10 }

fn helicopter_at(east: F64) -> Plan { alone(:helicopter, SearchBox(vec2(east, 0.0), 6.0, 6.0, 0)) }

expect Craft.all.all(craft => craft.endurance <= hours_between_searches * 60)

test "each search lowers just the rafts that were passed in its own hours" {
  wakes = wakes_for(setting_east)
  [_, first, second] = weight_history(
    setting_east,
    [helicopter_at(10.0), helicopter_at(18.0)],
    wakes,
  ) else panic("there should be three")
  early = Sortie.plan(:helicopter, helicopter_at(10.0)[:helicopter])
  late = Sortie.plan(:helicopter, helicopter_at(18.0)[:helicopter])
  for i, wake in wakes {
    expect (first[i] == full_weight) == minutes_of_passes(early, wake.hourly[10..]).is_empty()
    expect (second[i] == first[i]) == minutes_of_passes(late, wake.hourly[16..]).is_empty()
  }
}

// A box for every craft, each within a few miles of a point, so that they overlap.
fn fleet_around(middle: Point, sketches: [Sketch], spacings: [Spacing?]) -> Plan {
  Map.of(Craft.all, craft => {
    box = sketches[Int(craft)].box().with_spacing(spacings[Int(craft)])
    (craft, box.reshaped(middle + box.center() * 0.1, box.length, box.width, box.heading))
  })
}

test "five searches by all four craft leave the weights that a plain model gives" (
  scenario: Scenario,
  sketches: [[Sketch; 4]; 5],
  spacings: [[Spacing?; 4]; 5],
) {
  wakes = wakes_for(scenario)[..20]
  searches = List.filled_by(5, index => {
    fleet_around(
      wakes[0].hourly[scenario.hours_adrift + 6 * index],
      sketches[index],
      spacings[index],
    )
  })

  for made, weights in weight_history(scenario, searches, wakes) {
    for i, weight in weights {
      // The rules round each chance to a ten-thousandth.
      expect (F64(weight) / F64(full_weight)).is_near(
        chance_of_missing(wakes[i], scenario, searches[..made]),
        0.001,
      )
    }
  }
}

test "a box that's out of reach rules nothing out" {
  far = Scenario { ..flat_calm, north: -30, current_toward: 180, current_tenths: 25 }
  wakes = wakes_for(far)
  search = alone(:lifeboat, SearchBox(vec2(0.0, -55.0), 9.0, 9.0, 0))
  expect weight_history(far, [search], wakes)[1].all(weight => weight == full_weight)
  expect log(far, [search], wakes)[0].area == 0.0
}

test "a box whose tracks are too far apart rules nothing out, though it holds most of the cloud" {
  south = Scenario { ..flat_calm, north: -25 }
  wakes = wakes_for(south)
  search = alone(:lifeboat, SearchBox(vec2(6.0, -25.0), 10.0, 60.0, 0))
  expect wakes.count(wake => search[:lifeboat].footprint().covers(wake.at(10.0))) > 1500
  expect weight_history(south, [search], wakes)[1].all(weight => weight == full_weight)
}

test "the running chance is that of the first search, or failing that the second" {
  searches = [helicopter_at(10.0), helicopter_at(18.0)]
  [first, second] = log(setting_east, searches, wakes_for(setting_east)) else panic("two lines")
  expect (first.hour, second.hour, second.area) == (10, 16, 36.0)
  missed = wakes_for(setting_east).sum(wake => chance_of_missing(wake, setting_east, searches[..1]))
  expect first.chance_so_far == first.chance and is_about(first.chance, 100.0 - missed / 20.0)
  expect (second.chance_so_far - chance.either(first.chance, second.chance)).abs() <= 2
}

test "marking a search empty moves on six hours, and doing it twice does no more" {
  var exercise = Exercise { scenario: flat_calm, plan: helicopter_at(0.0) }
  exercise.mark_empty()
  exercise.mark_empty()
  expect exercise.empty_searches == [helicopter_at(0.0)]
  expect exercise.hour() == 16 and exercise.plan.is_empty()
}

test "the fifth empty search ends the exercise" {
  var exercise = Exercise { scenario: flat_calm }
  for _ in 0..7 {
    exercise.plan = helicopter_at(0.0)
    exercise.mark_empty()
  }

  expect exercise.stage == :called_off and exercise.empty_searches.size == 5
}

test "a search of the whole of a beached cloud has the same chance every time" {
  beached = Scenario {
    ..flat_calm,
    east: -30,
    north: 12,
    position_error: 1,
    current_toward: 330,
    current_tenths: 25,
  }

  box = SearchBox(vec2(-32.5, 15.5), 12.0, 4.0, 50)
  search = Map.of([Craft.helicopter, Craft.plane], craft => (craft, box))

  // Their coverages are 4 and 1.6, and 1 - e^-5.6 is 99.63%.
  expect log(beached, List.filled(5, search), wakes_for(beached)).map(entry => entry.chance)
    == [9963; 5]
}

test "rounding never shows in a chance, however thorough an exercise's searches are" (
  detections: [Detection; most_searches],
) {
  box = SearchBox(vec2(0.0, 0.0), 1.0, 1.0, 0)
  var spots: List<Spot> = [Spot { course: still(box.center()) }]
  for detection in detections {
    sweep = Sweep { schedule: Schedule(Sortie.plan(:plane, box)), detection }
    expect cloud.chance_of_success(spots, [sweep]) == detection
    spots = cloud.after_empty_search(spots, [sweep])
  }
}

// The cloud that a search is planned over, after these empty ones.
fn spots_after(scenario: Scenario, searches: [Plan]) -> List<Spot> {
  wakes = wakes_for(scenario)
  weights = weight_history(scenario, searches, wakes)[searches.size]
  spots_at(weights, wakes, hour_of(scenario, searches.size))
}

// The percentages are unrounded, and the rules round each pass's chance to a ten-thousandth.
fn is_about(found: Chance, percent: F64) -> Bool { (F64(found) / 100.0).is_near(percent, 0.025) }

test "a box that works with the drift passes rafts again, and one that works against it doesn't" {
  (heading, counts, passed, seen, success) =
    each((50, [467, 334, 3], 40.20, 50.94, 20.48), (230, [895, 0, 0], 44.75, 40.76, 18.24))
  sortie = Sortie.plan(:cutter, SearchBox { ..with_the_drift, heading })
  (spots, sweep) = (spots_after(trawler, []), plan.sweep(sortie, trawler))
  expect sortie.tracks == 4
  expect [1, 2, 3].map(times => spots.count(spot => sweep.passes(spot.course) == times)) == counts
  odds = cloud.prospect(spots, [sweep])
  expect is_about(odds.passed, passed) and is_about(odds.success, success)
  expect is_about(odds.seen else 0, seen)
}

test "four craft's chances go by their passes, in this search and the next" {
  spots = spots_after(trawler, [])
  sweeps = plan.sweeps(four_craft(), trawler)
  for i, percent in [28.40, 39.76, 20.48, 10.96] {
    expect is_about(cloud.chance_of_success(spots, [sweeps[i]]), percent)
  }

  expect cloud.prospect(spots, sweeps).passed == 7430
  expect spots_after(trawler, [four_craft()]).count(spot => spot.weight == full_weight) == 514
  searches = [four_craft(), alone(:plane, SearchBox(vec2(17.0, 0.0), 20.0, 16.0, 44))]
  [first, second] = log(trawler, searches, wakes_for(trawler)) else panic("two lines")
  expect is_about(first.chance, 59.09) and is_about(second.chance, 15.41)
  expect is_about(second.chance_so_far, 65.39)
}

test "in the fifth search, each beached raft in the box is passed once, and no other is" {
  lee_shore = presets[2].scenario
  box = SearchBox(vec2(14.0, 25.0), 24.0, 8.0, 80)
  sweep = plan.sweep(Sortie.plan(:plane, box), lee_shore)
  ashore = wakes_for(lee_shore)
    .map(wake => wake.course_from(hour_of(lee_shore, 4)))
    .filter(course => course[0] == course[1])
  inside = ashore.filter(course => box.footprint().covers(course[0]))
  expect (ashore.size, inside.size) == (1655, 898)
  expect inside.all(course => sweep.passes(course) == 1)
    and ashore.sum(course => sweep.passes(course)) == 898
}

test "at the edge of range, a box that leads the drift beats one that's over the cloud" {
  (box, percent) = each(
    (SearchBox(vec2(11.1, -36.5), 9.0, 10.0, 0), 11.23),
    (SearchBox(vec2(15.1, -40.1), 17.8, 6.8, 356), 19.22),
  )
  far = presets[3].scenario
  expect is_about(log(far, [alone(:cutter, box)], wakes_for(far))[0].chance, percent)
}

test "an ordered spacing gives its own tracks and chance" {
  helicopter = SearchBox(vec2(8.0, 4.0), 9.0, 8.4, 300)
  small = plane_box.resized(6.0, 4.2)
  (craft, box, tracks, percent) = each(
    (Craft.plane, plane_box, 16, 39.76),
    (Craft.plane, plane_box.with_spacing(100), 14, 36.91),
    (Craft.plane, plane_box.with_spacing(120), 12, 33.84),
    (Craft.plane, plane_box.with_spacing(1000), 2, 7.24),
    (Craft.plane, plane_box.with_spacing(100).resized(19.0, 12.0), 12, 34.29),
    (Craft.plane, plane_box.with_spacing(100).resized(19.0, 12.5), 13, 35.20),
    (Craft.helicopter, helicopter.with_spacing(120), 7, 16.73),
    (Craft.helicopter, helicopter.with_spacing(119), 8, 18.36),
    (Craft.plane, small, 8, 9.27),
    (Craft.plane, small.with_spacing(20), 8, 9.27),
    (Craft.cutter, with_the_drift.with_spacing(400), 3, 17.56),
  )
  expect Sortie.plan(craft, box).tracks == tracks
  expect is_about(log(trawler, [alone(craft, box)], wakes_for(trawler))[0].chance, percent)
}

test "a plan with ordered spacings has their chances, and leaves their weights to the next search" {
  var search = four_craft()
  search[:cutter].spacing = 400
  search[:plane].spacing = 100
  expect cloud.prospect(spots_after(trawler, []), plan.sweeps(search, trawler)).passed == 7645
  searches = [search, alone(:plane, SearchBox(vec2(17.0, 0.0), 20.0, 16.0, 44))]
  [first, second] = log(trawler, searches, wakes_for(trawler)) else panic("two lines")
  expect is_about(first.chance, 58.09) and is_about(second.chance, 16.18)
}
