import vectors { vec2 }
import ./plan
import ./samples { drifting, still, trawler }
import ./search_box { SearchBox }
import ./sortie { Sortie }

// Four spots in a row. The first is in the west box, the second in both, the third in the east box
// and the last in neither.
const row = List.filled_by(4, i => Spot { course: still(vec2(10.0 * F64(i), 0.0)) })

fn sweep_at(east: F64, detection: Detection) -> Sweep {
  sortie = Sortie.plan(:plane, SearchBox(vec2(east, 0.0), 12.0, 2.0, 90)) catch _ {
    panic("too far")
  }

  Sweep { schedule: Schedule(sortie), detection }
}

const overlapping = [sweep_at(5.0, 8000), sweep_at(15.0, 5000)]

test "an overlap is counted once" {
  expect row.map(spot => detection_of(spot.course, overlapping)) == [8000, 9000, 5000, 0]
  expect chance_of_success(row, overlapping) == 5500
  expect prospect(row, overlapping) == Prospect { passed: 7500, seen: 7333, success: 5500 }
}

test "an empty search leaves each point the chance that it was missed" {
  after = after_empty_search(row, overlapping)
  expect after.map(spot => spot.weight * 100 / full_weight) == [20, 10, 50, 100]
  expect chance_so_far(after.map(spot => spot.weight)) == 5500
}

test "the same search is worth less a second time, and the water outside it more" {
  after = after_empty_search(row, overlapping)

  // It would remove 16 + 9 + 25 of the 180 that's left.
  expect chance_of_success(after, overlapping) == 2777
  outside = [sweep_at(30.0, 0)]
  expect prospect(row, outside).passed == 2500
  expect prospect(after, outside).passed == 5555
}

test "each pass is another chance, and a raft that slips through keeps its weight" {
  // A sweep of 1.44 miles at a spacing of 2 sees 51.32% on a pass. These get 1, 4, 0 and 2 passes.
  sortie = Sortie.plan(:cutter, SearchBox(vec2(-11.0, 0.0), 18.0, 8.0, 0))
  sweeps = [plan.sweep(sortie, trawler)]
  spots = [(-12.5, 0.0, 0.0), (-15.2, 0.0, 1.8), (-11.5, 0.0, -1.8), (-14.5, 8.0, 1.8)].map(
    ((east, north, knots)) => Spot { course: drifting(vec2(east, north), vec2(knots, 0.0)) }
  )

  expect spots.map(spot => detection_of(spot.course, sweeps) / 10) == [513, 943, 0, 763]
  expect after_empty_search(spots, sweeps)[2].weight == full_weight
  expect prospect(spots, sweeps).passed == 7500
}

test "a cloud outlasts any number of near-perfect searches" {
  var spots: List<Spot> = [row[0]]
  for _ in 0..20 { spots = after_empty_search(spots, [sweep_at(0.0, 9999)]) }
  expect total_weight(spots) == 1
  expect chance_so_far(spots.map(spot => spot.weight)) == 9999
}

expect chance_of_success(row, []) == 0
expect chance_of_success([], overlapping) == 0
