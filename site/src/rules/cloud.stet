// The places where the raft might be, what a search stands to find, and what an empty one teaches.
import ./chance { Chance, Detection, Weight, certain, full_weight }
import ./passes { Course, Schedule }
import ./sea { Point }

// One raft that might be the real one, from the hour of a search. Its probability is its share of
// the whole cloud's weight.
pub data Spot { course: Course, weight: Weight = full_weight }

// The same raft as it's drawn, at any one moment.
pub data Dot { position: Point, weight: Weight = full_weight }

// One craft's search, and the chance that it spots a raft each time that it passes it.
pub data Sweep { schedule: Schedule, detection: Detection }

pub fn Sweep.passes(self, course: Course) -> Int { @schedule.passes(course).size }

pub fn Sweep.detection_of(self, course: Course) -> Detection {
  chance.repeated(@detection, @passes(course))
}

pub spec fn is_passed(course: Course, sweeps: [Sweep]) -> Bool {
  any sweep in sweeps { sweep.passes(course) > 0 }
}

// The sweeps, taken one after another as if each missed independently.
spec fn in_turn(course: Course, sweeps: [Sweep]) -> Detection {
  last = sweeps.last() else return 0
  chance.either(in_turn(course, sweeps[..sweeps.size - 1]), last.detection_of(course))
}

// The chance that some craft spots a raft on this course.
pub fn detection_of(course: Course, sweeps: [Sweep]) -> Detection {
  // However many passes there are, its type keeps it short of certainty. It's no worse than any one
  // craft's chance.
  claim every sweep in sweeps { result >= sweep.detection_of(course) }
  claim if not is_passed(course, sweeps) { result == 0 }
  claim result == in_turn(course, sweeps)

  // An overlap is never worth more than its boxes added up.
  claim result <= sweeps.sum(sweep => sweep.detection_of(course))

  detection_if_passed(course, sweeps) else 0
}

fn detection_if_passed(course: Course, sweeps: [Sweep]) -> Detection? {
  claim (result is not none) == is_passed(course, sweeps)
  claim (result else 0) == in_turn(course, sweeps)
  claim every sweep in sweeps { (result else 0) >= sweep.detection_of(course) }
  claim (result else 0) <= sweeps.sum(sweep => sweep.detection_of(course))

  var combined: Detection? = none
  for sweep in sweeps {
    count = sweep.passes(course)
    if count > 0 {
      combined = chance.either(combined else 0, chance.repeated(sweep.detection, count))
    }
  }

  combined
}

fn Spot.weight_after(self, sweeps: [Sweep]) -> Weight {
  claim result <= @weight
  claim result == chance.after_miss(@weight, detection_of(@course, sweeps))

  chance.after_miss(@weight, detection_of(@course, sweeps))
}

// The cloud once these sweeps have found nothing.
pub fn after_empty_search(spots: [Spot], sweeps: [Sweep]) -> List<Spot> {
  claim result.size == spots.size
  claim every i, spot in spots {
    identical(result[i].course, spot.course)
      and result[i].weight == chance.after_miss(spot.weight, detection_of(spot.course, sweeps))
  }

  // No raft gains on one that wasn't passed. The two ratios are multiplied out.
  claim every j, unsearched in spots {
    if not is_passed(unsearched.course, sweeps) {
      every i, spot in spots {
        result[i].weight * unsearched.weight <= spot.weight * result[j].weight
      }
    }
  }

  spots.map(spot => Spot { ..spot, weight: spot.weight_after(sweeps) })
}

pub fn total_weight(spots: [Spot]) -> i128 { spots.sum(spot => spot.weight) }

// The chances that the raft is passed at least once, that it's then seen, and of both together.
// `seen` is none if no raft is passed.
pub data Prospect { passed: Chance, seen: Chance?, success: Chance }

// The chance that the sweeps find the raft is the share of the weight that they'd remove.
pub fn prospect(spots: [Spot], sweeps: [Sweep]) -> Prospect {
  spec whole = spots.sum(spot => spot.weight)
  spec met = spots.sum(spot => if is_passed(spot.course, sweeps) { spot.weight } else { 0 })
  spec left = spots.sum(spot => spot.weight_after(sweeps))
  claim if whole > 0 { result.success == (whole - left) * certain / whole }
  claim if whole > 0 { result.passed == met * certain / whole }
  claim if result.seen is some(seen) { seen == (whole - left) * certain / met } else { met == 0 }

  var found: i128 = 0, passed: i128 = 0, total: i128 = 0
  for i, spot in spots {
    invariant total == spots[..i].sum(earlier => earlier.weight)
    invariant total - found == spots[..i].sum(earlier => earlier.weight_after(sweeps))

    total += spot.weight
    detection = detection_if_passed(spot.course, sweeps) else continue
    passed += spot.weight
    found += spot.weight - chance.after_miss(spot.weight, detection)
  }

  Prospect {
    passed: share(passed, total),
    seen: if passed > 0 { share(found, passed) } else { none },
    success: share(found, total),
  }
}

pub fn chance_of_success(spots: [Spot], sweeps: [Sweep]) -> Chance {
  spec whole = spots.sum(spot => spot.weight)
  spec left = spots.sum(spot => spot.weight_after(sweeps))
  claim if whole > 0 { result == (whole - left) * certain / whole }

  prospect(spots, sweeps).success
}

// The chance that all the searches so far had between them, which is the weight that has gone.
pub fn chance_so_far(weights: [Weight]) -> Chance {
  spec at_first = weights.size * full_weight
  spec left = weights.sum()
  claim if at_first > 0 { result == (at_first - left) * certain / at_first }

  var gone: i128 = 0, total: i128 = 0
  for i, weight in weights {
    invariant total == i * full_weight
    invariant total - gone == weights[..i].sum()

    gone += full_weight - weight
    total += full_weight
  }

  share(gone, total)
}

// Every caller has to prove that its part is within the whole, so nothing needs to be clamped.
fn share(part: i128, whole: i128) -> Int {
  proved require 0 <= part <= whole
  claim 0 <= result <= certain

  if whole == 0 { 0 } else { Int(part * certain / whole) }
}
