import vectors { vec2 }
import ./drift
import ./samples { flat_calm, plane_box, still }

test "growing a box trades detection for the share that's passed, and success peaks in between" {
  spots = drift.wakes(flat_calm, 10).map(wake => Spot { course: still(wake.at(10.0)) })
  sortie = Sortie.plan(:helicopter, SearchBox(vec2(0.0, 0.0), 8.0, 8.0, 0))
  sizes = curve(sortie, flat_calm, Estimator(spots))
  for i in 1..sizes.size {
    expect sizes[i].prospect.passed >= sizes[i - 1].prospect.passed
  }

  expect sizes[0].seen_if_passed() > 9500 and sizes[sizes.size - 1].seen_if_passed() < 1500

  // With about 150 miles of track over a cloud whose deviation is 3.2 miles, the best square has
  // sides of about 11, and 0.836 × 0.71 is 59%.
  peak = sizes.max_by(rated => rated.prospect.success) else panic("the curve is empty")
  expect 9.5 < peak.box.width < 12.5 and 5700 < peak.prospect.success < 6200
}

test "the curve stops at the last size whose tracks are close enough" {
  widest = Sortie.plan(:lifeboat, SearchBox(vec2(6.0, 0.0), 30.0, 20.0, 0))
  sizes = curve(widest, flat_calm, Estimator([Spot { course: still(vec2(6.0, 0.0)) }]))

  // Of the areas that are tried, 23 are under its 600 square miles.
  expect sizes.size == 24 and sizes[23].box == widest.box
}

test "a craft that passes no raft is shown the chance of one pass" {
  sortie = Sortie.plan(:cutter, SearchBox(vec2(-11.0, 0.0), 18.0, 8.0, 0))
  rated = rate_exactly(sortie, flat_calm, [Spot { course: still(vec2(9.0, 0.0)) }])

  // 1 - e^-0.9 is 59.34%.
  expect (rated.prospect.passed, rated.seen_if_passed(), rated.prospect.success) == (0, 5934, 0)
}

test "the curve keeps to an ordered spacing, and stops where there's no time for it" {
  sortie = Sortie.plan(:plane, plane_box.with_spacing(100))
  sizes = curve(sortie, flat_calm, Estimator([Spot { course: still(vec2(9.0, 4.0)) }]))
  for rated in sizes {
    tracks = rated.box.width.ceil()
    expect rated.box.spacing == 100
    expect F64(rated.seen_if_passed())
      .is_near(1e4 * (1.0 - (-0.8 * tracks / rated.box.width).exp()), 1.0)
  }

  // The next size up takes 15 tracks of 19.6 miles, which with the turns and trips is over 375.
  expect sizes.size == 19 and sizes[18].box == sortie.box
}
