// One search: a box for each craft that's sent.
import ./chance { Detection }
import ./cloud { Sweep }
import ./craft { Craft }
import ./scenario { Scenario }
import ./sea { Point }
import ./search_box { SearchBox }
import ./sortie { Sortie }

pub type Plan = Map<Craft, SearchBox>

// A craft whose box is refused stays at its base, so it neither finds nor rules out anything.
pub fn sorties(plan: Plan) -> List<Sortie> {
  // Every craft that can search its box does so, just once, and no other goes out.
  claim every craft: Craft {
    if plan.get(craft) is some(box) and sortie_for(craft, box) is some(wanted) {
      any sortie in result { identical(sortie, wanted) }
    }
  }

  claim every sortie in result {
    plan.has(sortie.craft) and identical(plan[sortie.craft], sortie.box)
  }

  claim every later in 0..result.size {
    every earlier in 0..later { result[earlier].craft != result[later].craft }
  }

  Craft.all.filter_map(craft => sortie_for(craft, try plan.get(craft)))
}

pub fn sortie_for(craft: Craft, box: SearchBox) -> Sortie? {
  claim (result is not none) == sortie.can_search(craft, box)
  claim if result is some(planned) { planned.craft == craft and identical(planned.box, box) }

  some(Sortie.plan(craft, box) catch _ { return none })
}

pub fn coverage(sortie: Sortie, scenario: Scenario) -> F64 {
  sortie.craft.sweep_width(scenario) / sortie.spacing()
}

pub fn detection(sortie: Sortie, scenario: Scenario) -> Detection {
  chance.detection_at(coverage(sortie, scenario))
}

pub fn sweep(sortie: Sortie, scenario: Scenario) -> Sweep {
  claim identical(result.footprint, sortie.box.footprint())
  claim result.detection == detection(sortie, scenario)

  Sweep { footprint: sortie.box.footprint(), detection: detection(sortie, scenario) }
}

pub spec fn is_in_a_box(position: Point, plan: Plan) -> Bool {
  any _, box in plan { box.footprint().covers(position) }
}

pub fn sweeps(plan: Plan, scenario: Scenario) -> List<Sweep> {
  claim result.size == sorties(plan).size
  claim every i, sortie in sorties(plan) { identical(result[i], sweep(sortie, scenario)) }

  sorties(plan).map(sortie => sweep(sortie, scenario))
}

// No water counts as searched unless the trainee laid a box over it.
pub proof fn only_boxes_are_searched(plan: Plan, scenario: Scenario, position: Point) {
  claim if cloud.is_searched(position, sweeps(plan, scenario)) { is_in_a_box(position, plan) }
}
