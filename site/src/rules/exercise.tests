import vectors { vec2 }
import ./chance { Detection, full_weight }
import ./cloud { Sweep }
import ./craft { Craft }
import ./plain_model { chance_of_missing }
import ./samples { Sketch, flat_calm }
import ./sea { Point }
import ./search_box { SearchBox }

// At 1 knot the cloud is 10 miles east for the first search, and 16 for the second.
const setting_east = Scenario { ..flat_calm, current_toward: 90, current_tenths: 10 }

fn helicopter_at(east: F64) -> Plan {
  Map.of([Craft.helicopter], craft => (craft, SearchBox(vec2(east, 0.0), 6.0, 6.0, 0)))
}

expect Craft.all.all(craft => craft.endurance <= hours_between_searches * 60)

test "each search lowers just the rafts that were in its box at its own hour" {
  wakes = wakes_for(setting_east)
  [_, first, second] = clouds(setting_east, [helicopter_at(10.0), helicopter_at(18.0)], wakes)
    else panic("there should be three")
  for i, wake in wakes {
    (early, late) = (wake.at(10.0), wake.at(16.0))
    expect (first[i].weight < full_weight) == (7.0 <= early.x <= 13.0 and early.y.abs() <= 3.0)
    expect (second[i].weight < first[i].weight) == (15.0 <= late.x <= 21.0 and late.y.abs() <= 3.0)
  }
}

// A box for every craft, each within a few miles of a point, so that they overlap.
fn fleet_around(middle: Point, sketches: [Sketch]) -> Plan {
  Map.of(Craft.all, craft => {
    box = sketches[Int(craft)].box()
    (craft, SearchBox(middle + box.center() * 0.1, box.length, box.width, box.heading))
  })
}

test "five searches by all four craft leave the weights that a plain model gives" (
  scenario: Scenario,
  sketches: [[Sketch; 4]; 5],
) {
  wakes = wakes_for(scenario)[..20]
  searches = List.filled_by(5, index => {
    fleet_around(wakes[0].hourly[scenario.hours_adrift + 6 * index], sketches[index])
  })

  for made, spots in clouds(scenario, searches, wakes) {
    for i, spot in spots {
      // The rules round each chance to a ten-thousandth.
      expect (F64(spot.weight) / F64(full_weight)).is_near(
        chance_of_missing(wakes[i], scenario, searches[..made]),
        0.001,
      )
    }
  }
}

test "a box that's out of reach rules nothing out" {
  far = Scenario { ..flat_calm, north: -30, current_toward: 180, current_tenths: 25 }
  wakes = wakes_for(far)
  search = Map.of([Craft.lifeboat], craft => (craft, SearchBox(vec2(0.0, -55.0), 9.0, 9.0, 0)))
  expect clouds(far, [search], wakes)[1].all(spot => spot.weight == full_weight)
  expect log(far, [search], wakes)[0].area == 0.0
}

test "a box whose tracks are too far apart rules nothing out, though it holds most of the cloud" {
  south = Scenario { ..flat_calm, north: -25 }
  wakes = wakes_for(south)
  search = Map.of([Craft.lifeboat], craft => (craft, SearchBox(vec2(6.0, -25.0), 10.0, 60.0, 0)))
  expect wakes.count(wake => search[:lifeboat].footprint().covers(wake.at(10.0))) > 1500
  expect clouds(south, [search], wakes)[1].all(spot => spot.weight == full_weight)
}

test "the running chance is that of the first search, or failing that the second" {
  searches = [helicopter_at(10.0), helicopter_at(18.0)]
  [first, second] = log(setting_east, searches, wakes_for(setting_east)) else panic("two lines")
  expect (first.hour, second.hour, second.area) == (10, 16, 36.0)
  expect first.chance_so_far == first.chance and first.chance > 3000
  expect (second.chance_so_far - chance.either(first.chance, second.chance)).abs() <= 2
}

test "marking a search empty moves on six hours, and doing it twice does no more" {
  var exercise = Exercise { scenario: flat_calm, plan: helicopter_at(0.0) }
  exercise.mark_empty()
  exercise.mark_empty()
  expect exercise.empty_searches == [helicopter_at(0.0)]
  expect exercise.hour() == 16 and exercise.plan.is_empty()
}

test "the fifth empty search ends the exercise" {
  var exercise = Exercise { scenario: flat_calm }
  for _ in 0..7 {
    exercise.plan = helicopter_at(0.0)
    exercise.mark_empty()
  }

  expect exercise.stage == :called_off and exercise.empty_searches.size == 5
}

test "a search of the whole of a beached cloud has the same chance every time" {
  beached = Scenario {
    ..flat_calm,
    east: -30,
    north: 12,
    position_error: 1,
    current_toward: 330,
    current_tenths: 25,
  }

  box = SearchBox(vec2(-32.5, 15.5), 12.0, 4.0, 50)
  search = Map.of([Craft.helicopter, Craft.plane], craft => (craft, box))

  // Their coverages are 4 and 1.6, and 1 - e^-5.6 is 99.63%.
  expect log(beached, List.filled(5, search), wakes_for(beached)).map(entry => entry.chance)
    == [9963; 5]
}

test "rounding never shows in a chance, however thorough an exercise's searches are" (
  detections: [Detection; most_searches],
) {
  box = SearchBox(vec2(0.0, 0.0), 1.0, 1.0, 0)
  var spots: List<Spot> = [Spot { position: box.center() }]
  for detection in detections {
    sweep = Sweep { footprint: box.footprint(), detection }
    expect cloud.chance_of_success(spots, [sweep]) == detection
    spots = cloud.after_empty_search(spots, [sweep])
  }
}
