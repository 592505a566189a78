// Chances and weights are whole numbers, so that no rounding can carry one past its limit.
must not panic

pub const certain = 10_000

pub type Chance = Int where 0 <= it <= certain

// The chance of spotting a raft that's there, which no search can be sure of.
pub type Detection = Int where 0 <= it < certain

// How much a point is still believed in. It starts full, and no search rules it out altogether.
// Each of an exercise's five searches uses up four of these zeros, so none of them has to round.
pub const full_weight: i128 = 1_0000_0000_0000_0000_0000
pub type Weight = i128 where 1 <= it <= full_weight

// Koopman's formula for a random search. Coverage is the sweep width over the track spacing.
pub fn detection_at(coverage: F64) -> Detection {
  (F64(certain) * (1.0 - (-coverage).exp())).round().to_int_clamped(0, certain - 1)
}

// The chance that at least one of two craft spots the raft. The second only adds to the times when
// the first has missed it.
pub fn either(first: Detection, second: Detection) -> Detection {
  claim max(first, second) <= result <= first + second
  claim 0 <= (certain - result) * certain - (certain - first) * (certain - second) < certain

  first + (certain - first) * second / certain
}

// The chance that at least one of so many passes spots the raft, if each misses independently.
pub fn repeated(detection: Detection, passes: Size) -> Detection {
  claim result == in_turn(detection, passes)
  claim if passes == 0 { result == 0 } else { detection <= result <= passes * detection }

  var combined: Detection = 0
  for _ in 0..passes { combined = either(combined, detection) }
  combined
}

spec fn in_turn(detection: Detection, passes: Size) -> Detection {
  if passes == 0 { 0 } else { either(in_turn(detection, passes - 1), detection) }
}

// Another pass never makes a raft less likely to be seen.
pub proof fn more_passes_see_more(detection: Detection, fewer: Size, more: Size) {
  require fewer <= more
  claim repeated(detection, fewer) <= repeated(detection, more)

  if fewer < more { more_passes_see_more(detection, fewer, more - 1) }
}

// What's left of a point's weight after a search there has missed: Bayes' rule, rounded up.
pub fn after_miss(weight: Weight, detection: Detection) -> Weight {
  claim 0 <= result * certain - weight * (certain - detection) < certain
  claim result <= weight
  claim if detection == 0 { result == weight }

  // Most rafts aren't passed, and an i128 is slow to divide.
  if detection == 0 { return weight }
  weight - weight * detection / certain
}
