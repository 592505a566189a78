// The places where the raft might be, what a search stands to find, and what an empty one teaches.
import ./chance { Chance, Detection, Weight, certain, full_weight }
import ./sea { Point }
import ./search_box { Footprint }

// One place where the raft might be. Its probability is its share of the whole cloud's weight.
pub data Spot { position: Point, weight: Weight = full_weight }

// What one craft's search covers, and how well.
pub data Sweep { footprint: Footprint, detection: Detection }

pub spec fn is_searched(position: Point, sweeps: [Sweep]) -> Bool {
  any sweep in sweeps { sweep.footprint.covers(position) }
}

// The sweeps that cover a position, taken one after another as if each missed independently.
spec fn in_turn(position: Point, sweeps: [Sweep]) -> Detection {
  last = sweeps.last() else return 0
  earlier = in_turn(position, sweeps[..sweeps.size - 1])
  if last.footprint.covers(position) { chance.either(earlier, last.detection) } else { earlier }
}

// The chance that some craft spots a raft at this position.
pub fn detection_of(position: Point, sweeps: [Sweep]) -> Detection {
  // However many boxes overlap, its type keeps it short of certainty. It's no worse than any one.
  claim every sweep in sweeps {
    if sweep.footprint.covers(position) { result >= sweep.detection }
  }

  claim if not is_searched(position, sweeps) { result == 0 }
  claim result == in_turn(position, sweeps)

  // An overlap is never worth more than its boxes added up.
  claim result
    <= sweeps.sum(sweep => if sweep.footprint.covers(position) { sweep.detection } else { 0 })

  var combined: Detection = 0
  for sweep in sweeps {
    if sweep.footprint.covers(position) { combined = chance.either(combined, sweep.detection) }
  }

  combined
}

fn Spot.weight_after(self, sweeps: [Sweep]) -> Weight {
  claim result <= @weight
  claim result == chance.after_miss(@weight, detection_of(@position, sweeps))

  chance.after_miss(@weight, detection_of(@position, sweeps))
}

// The cloud once these sweeps have found nothing.
pub fn after_empty_search(spots: [Spot], sweeps: [Sweep]) -> List<Spot> {
  claim result.size == spots.size
  claim every i, spot in spots {
    identical(result[i].position, spot.position)
      and result[i].weight == chance.after_miss(spot.weight, detection_of(spot.position, sweeps))
  }

  // No point gains on one that wasn't searched. The two ratios are multiplied out.
  claim every j, unsearched in spots {
    if not is_searched(unsearched.position, sweeps) {
      every i, spot in spots {
        result[i].weight * unsearched.weight <= spot.weight * result[j].weight
      }
    }
  }

  spots.map(spot => Spot { ..spot, weight: spot.weight_after(sweeps) })
}

pub fn total_weight(spots: [Spot]) -> i128 { spots.sum(spot => spot.weight) }

// The chance that the sweeps find the raft, which is the share of the weight that they'd remove.
pub fn chance_of_success(spots: [Spot], sweeps: [Sweep]) -> Chance {
  spec whole = spots.sum(spot => spot.weight)
  spec left = spots.sum(spot => spot.weight_after(sweeps))
  claim if whole > 0 { result == (whole - left) * certain / whole }

  var found: i128 = 0, total: i128 = 0
  for i, spot in spots {
    invariant total == spots[..i].sum(earlier => earlier.weight)
    invariant total - found == spots[..i].sum(earlier => earlier.weight_after(sweeps))

    found += spot.weight - spot.weight_after(sweeps)
    total += spot.weight
  }

  share(found, total)
}

// The chance that the raft is in any of the boxes, whether or not it would be seen.
pub fn containment(spots: [Spot], sweeps: [Sweep]) -> Chance {
  spec whole = spots.sum(spot => spot.weight)
  spec held = spots.sum(spot => if is_searched(spot.position, sweeps) { spot.weight } else { 0 })
  claim if whole > 0 { result == held * certain / whole }

  var inside: i128 = 0, total: i128 = 0
  for spot in spots {
    if sweeps.any(sweep => sweep.footprint.covers(spot.position)) { inside += spot.weight }
    total += spot.weight
  }

  share(inside, total)
}

// The chance that all the searches so far had between them, which is the weight that has gone.
pub fn chance_so_far(spots: [Spot]) -> Chance {
  spec at_first = spots.size * full_weight
  spec left = spots.sum(spot => spot.weight)
  claim if at_first > 0 { result == (at_first - left) * certain / at_first }

  var gone: i128 = 0, total: i128 = 0
  for i, spot in spots {
    invariant total == i * full_weight
    invariant total - gone == spots[..i].sum(earlier => earlier.weight)

    gone += full_weight - spot.weight
    total += full_weight
  }

  share(gone, total)
}

// Every caller has to prove that its part is within the whole, so nothing needs to be clamped.
fn share(part: i128, whole: i128) -> Int {
  proved require 0 <= part <= whole
  claim 0 <= result <= certain

  if whole == 0 { 0 } else { Int(part * certain / whole) }
}
