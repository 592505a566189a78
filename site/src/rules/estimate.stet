// A craft's odds in floats, for the plot and Suggest, which try many boxes at a time. Exact weights
// are too slow for that in a browser. A chance that's shown for a plan never comes from here.
import ./chance { Chance, certain }
import ./cloud { Prospect, Spot, Sweep }
import ./passes { Course }

// A Spot whose weight is a float. The estimator has one for every raft.
data FloatSpot { course: Course, weight: F64 }

pub type Estimator { spots: List<FloatSpot>, total: F64 }

pub fn Estimator.new(exact: [Spot]) -> Estimator {
  spots = exact.map(spot => FloatSpot { course: spot.course, weight: F64(spot.weight) })
  Estimator { spots, total: spots.sum(spot => spot.weight) }
}

pub fn Estimator.approximate_prospect(self, sweep: Sweep) -> Prospect {
  var passed = 0.0, found = 0.0
  for spot in @spots {
    count = sweep.passes(spot.course)
    if count == 0 { continue }
    passed += spot.weight
    found += spot.weight * F64(chance.repeated(sweep.detection, count)) / F64(certain)
  }

  Prospect {
    passed: share(passed, @total),
    seen: if passed > 0.0 { share(found, passed) } else { none },
    success: share(found, @total),
  }
}

// It's rounded down as an exact share is, without letting a float's error take off a whole unit.
fn share(part: F64, whole: F64) -> Chance {
  (F64(certain) * part / whole + 1e-7).to_int_clamped(0, certain)
}
