import vectors { vec2 }
import ./samples { flat_calm }

test "each craft's chance at its tightest spacing is the one worked out by hand" {
  // In fog and a strong breeze, these are 1 - e^-x for coverages of 1.44, 0.576, 2.592 and 2.16.
  (craft, expected) = each(
    (Craft.helicopter, 7631),
    (Craft.plane, 4379),
    (Craft.cutter, 9251),
    (Craft.lifeboat, 8847),
  )
  tightest = Sortie.plan(craft, SearchBox(vec2(0.0, 0.0), 3.0, 2.0, 0))
  expect detection(tightest, Scenario { ..flat_calm, wind_knots: 20, visibility: :fog }) == expected
}

test "wind narrows a sweep above 15 knots and again above 25, and so does haze" {
  (wind_knots, share) = each((15, 1.0), (16, 0.8), (25, 0.8), (26, 0.6))
  weather = Scenario { ..flat_calm, wind_knots, visibility: :haze }
  expect Craft.helicopter.sweep_width(weather).is_near(0.75 * share, 1e-9)
}

test "the lifeboat gets no credit for a raft that's 30 miles to the side of its one track" {
  wide = Map.of([Craft.lifeboat], craft => (craft, SearchBox(vec2(6.0, -25.0), 10.0, 60.0, 0)))
  expect cloud.detection_of(vec2(36.0, -25.0), sweeps(wide, flat_calm)) == 0
}
