// Boxes that the page offers to the trainee.
import vectors { vec2 }
import ./chance { Chance }
import ./cloud { Spot }
import ./craft { Craft }
import ./estimate { Estimator }
import ./plan { Plan }
import ./scenario { Scenario }
import ./sea { Point }
import ./search_box { SearchBox }

fn center_of_weight(spots: [Spot]) -> Point {
  var moment = vec2(0.0, 0.0)
  for spot in spots { moment += spot.course[0] * F64(spot.weight) }
  moment * (1.0 / F64(cloud.total_weight(spots)))
}

// A plain square for the trainee to improve on. It's on the craft's own side of the cloud, so that
// new boxes don't hide each other, and a boat's is kept off the shoals.
pub fn first_box(craft: Craft, spots: [Spot]) -> SearchBox {
  middle = center_of_weight(spots)
  var center = middle + (craft.base() - middle).normalize_or_zero() * 5.0
  if craft.is_boat() { center.y = min(center.y, sea.shoal_line(center.x) - 8.0) }
  SearchBox(center, 8.0, 8.0, 0)
}

// A good box for one craft, given the rest of the plan, or none if it can add nothing. It climbs
// from the best of several starts, so it may not be the best box of all.
pub fn suggest(craft: Craft, so_far: Plan, scenario: Scenario, spots: [Spot]) -> SearchBox? {
  claim if result is some(box) { box.spacing == so_far.get(craft)?.spacing }

  others = plan.sorties(so_far).filter(sortie => sortie.craft != craft)
  missed = cloud.after_empty_search(spots, others.map(sortie => plan.sweep(sortie, scenario)))
  climb = Climb { craft, scenario, estimator: Estimator(missed) }

  // Each start lies where one raft will be halfway through the search. The headings take turns.
  laid = so_far.get(craft) else first_box(craft, spots)
  var starts: List<SearchBox> = [laid]
  for i in 0..spots.size by 40 {
    invariant every start in starts { start.spacing == laid.spacing }

    starts.push(laid.reshaped(spots[i].course[craft.endurance / 120], 9.0, 9.0, 90 * starts.size))
  }

  var best = try starts.map(box => climb.fitted(box)).max_by(box => climb.score(box))
  for step in [4.0, 2.0, 1.0, 0.4] {
    invariant best.spacing == laid.spacing

    best = climb.improve(best, step)
  }

  if climb.score(best) > 0 { best } else { none }
}

// The estimator has what the other craft would miss, so a box gains little by overlapping theirs.
type Climb { craft: Craft, scenario: Scenario, estimator: Estimator }

fn Climb.score(self, box: SearchBox) -> Chance {
  sortie = plan.sortie_for(@craft, box) else return 0
  @estimator.approximate_prospect(plan.sweep(sortie, @scenario)).success
}

// A box that's too big for its ordered spacing scores nothing, and so would those near it. This
// shrinks it until the craft can search it, so that a climb can follow that limit.
fn Climb.fitted(self, box: SearchBox) -> SearchBox {
  claim result.spacing == box.spacing

  if box.spacing is none { return box }
  for twentieths in reverse 1..=20 {
    scale = F64(twentieths) / 20.0
    smaller = box.resized(box.length * scale, box.width * scale)
    if plan.sortie_for(@craft, smaller) is not none { return smaller }
  }

  box
}

// Takes steps of one size for as long as any of them helps.
fn Climb.improve(self, start: SearchBox, step: F64) -> SearchBox {
  claim result.spacing == start.spacing

  var best = start
  loop {
    to_beat = @score(best)
    nearby = neighbors(best, step).map(box => @fitted(box))
    best = nearby.first_where(box => @score(box) > to_beat) else return best
  }
}

// Half a turn leaves a box where it is, but the craft works across it from the other side.
fn neighbors(box: SearchBox, step: F64) -> List<SearchBox> {
  claim every other in result { other.spacing == box.spacing }

  [step, -step].flat_map(miles => [
    box.moved_by(vec2(miles, 0.0)),
    box.moved_by(vec2(0.0, miles)),
    box.resized(box.length + miles, box.width),
    box.resized(box.length, box.width + miles),
    box.turned_by((miles * 10.0).to_int_clamped()),
  ]) + [box.turned_by(180)]
}
