import ./drift
import ./exercise
import ./presets { presets }
import ./samples { alone, drifting, flat_calm, still, trawler }
import ./search_box { Spacing }
import ./sortie { Refusal, Sortie }

test "a first box is near the weight of the cloud, and not just its points" {
  spots = [
    Spot { course: still(vec2(6.0, 0.0)) },
    Spot { course: still(vec2(6.0, -90.0)), weight: 1 },
  ]
  expect first_box(:lifeboat, spots).center() == vec2(6.0, 5.0)
}

test "a boat's first box is in deep water, even if the cloud is on the beach" (east: i8) {
  beach = vec2(F64(east), sea.shoreline(F64(east)))
  expect first_box(:cutter, [Spot { course: still(beach) }]).corners().all(sea.is_deep)
}

// The rafts lie still, so that the best box can be worked out by hand.
fn cloud_of(scenario: Scenario) -> List<Spot> {
  drift.wakes(scenario, 10).map(wake => Spot { course: still(wake.at(10.0)) })
}

test "a suggestion finds the cloud from afar, and does as well as the best square" {
  spots = cloud_of(flat_calm)
  astray = alone(:helicopter, SearchBox(vec2(-40.0, 0.0), 3.0, 3.0, 0))
  box = suggest(:helicopter, astray, flat_calm, spots) else panic("the cloud is in reach")
  expect Climb { craft: :helicopter, scenario: flat_calm, estimator: Estimator(spots) }.score(box)
    > 5800
}

test "a suggestion shifts away from the water that another craft has covered" {
  west = alone(:plane, SearchBox(vec2(-4.0, 0.0), 14.0, 8.0, 0))
  box = suggest(:helicopter, west, flat_calm, cloud_of(flat_calm)) else panic("it's in reach")

  // The cloud is centered on 0, but trying a thousand boxes puts the best one 2 miles east.
  expect box.east.is_near(2.0, 0.5)
}

test "there's no suggestion for a cloud that's out of reach" {
  expect suggest(:lifeboat, Map(), flat_calm, [Spot { course: still(vec2(0.0, -80.0)) }]) is none
}

test "a suggestion leaves a box whose tracks are too far apart, though it holds every raft" {
  wide = alone(:lifeboat, SearchBox(vec2(6.0, -25.0), 10.0, 60.0, 0))
  beyond_range: List<Spot> = [
    Spot { course: still(vec2(-23.0, -29.0)) },
    Spot { course: still(vec2(35.0, -29.0)) },
  ]
  expect suggest(:lifeboat, wide, flat_calm, beyond_range) is none

  spots =
    [Spot { course: still(vec2(6.0, -22.0)), weight: chance.full_weight / 100 }] + beyond_range
  box = suggest(:lifeboat, wide, flat_calm, spots) else panic("one raft is in reach")
  expect plan.sortie_for(:lifeboat, box) is not none
}

test "at the edge of range, a suggestion leads the drift" {
  far = presets[3].scenario
  spots = drift.wakes(far, 12).map(wake => Spot { course: wake.course_from(6) })
  over_the_cloud = alone(:cutter, SearchBox(vec2(11.1, -36.5), 9.0, 10.0, 0))
  box = suggest(:cutter, over_the_cloud, far, spots) else panic("the cloud is in reach")
  expect cloud.chance_of_success(spots, plan.sweeps(alone(:cutter, box), far)) >= 1700
}

test "a climb turns a box half round, if working from the other side is all that helps" {
  // Working east, the cutter passes this raft four times. Working west, it's once at most.
  estimator = Estimator([Spot { course: drifting(vec2(-15.2, 0.0), vec2(1.8, 0.0)) }])
  climb = Climb { craft: :cutter, scenario: flat_calm, estimator }
  working_west = SearchBox(vec2(-11.0, 0.0), 18.0, 8.0, 180)
  expect climb.improve(working_west, 0.0) == working_west.turned_by(180)
}

test "a suggestion keeps to the ordered spacing, even if that's too tight for the box that's laid" {
  spots = exercise.wakes_for(trawler).map(wake => Spot { course: wake.course_from(12) })

  // Trying 4,500 boxes for each found none better than these.
  (craft, spacing, best) = each(
    (Craft.helicopter, Spacing(20), 1790),
    (Craft.plane, Spacing(100), 4110),
    (Craft.cutter, Spacing(30), 860),
    (Craft.lifeboat, Spacing(20), 750),
  )
  laid = SearchBox(vec2(8.0, 0.0), 20.0, 20.0, 0).with_spacing(spacing)
  expect Sortie.plan(craft, laid) fails Refusal.too_tight(_, _)
  box = suggest(craft, alone(craft, laid), trawler, spots) else panic("the cloud is in reach")
  expect box.spacing == spacing
  expect cloud.chance_of_success(spots, plan.sweeps(alone(craft, box), trawler)) > best * 8 / 10
}
