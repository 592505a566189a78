// One search: a box for each craft that's sent.
import ./chance { Detection }
import ./cloud { Sweep }
import ./craft { Craft }
import ./passes { Course, Schedule }
import ./scenario { Scenario }
import ./search_box { SearchBox }
import ./sortie { Sortie }

pub type Plan = Map<Craft, SearchBox>

// A craft whose box is refused stays at its base, so it neither finds nor rules out anything.
pub fn sorties(plan: Plan) -> List<Sortie> {
  // Every craft that can search its box does so, just once, and no other goes out.
  claim every craft: Craft {
    if plan.get(craft) is some(box) and sortie_for(craft, box) is some(wanted) {
      any sortie in result { identical(sortie, wanted) }
    }
  }

  claim every sortie in result {
    plan.has(sortie.craft) and identical(plan[sortie.craft], sortie.box)
  }

  claim every later in 0..result.size {
    every earlier in 0..later { result[earlier].craft != result[later].craft }
  }

  Craft.all.filter_map(craft => sortie_for(craft, try plan.get(craft)))
}

pub fn sortie_for(craft: Craft, box: SearchBox) -> Sortie? {
  claim (result is not none) == sortie.can_search(craft, box)
  claim if result is some(planned) { planned.craft == craft and identical(planned.box, box) }

  some(Sortie.plan(craft, box) catch _ { return none })
}

pub fn coverage(sortie: Sortie, scenario: Scenario) -> F64 {
  sortie.craft.sweep_width(scenario) / sortie.spacing()
}

// The chance of spotting a raft on one pass.
pub fn detection(sortie: Sortie, scenario: Scenario) -> Detection {
  chance.detection_at(coverage(sortie, scenario))
}

pub fn sweep(sortie: Sortie, scenario: Scenario) -> Sweep {
  claim identical(result.schedule, Schedule(sortie))
  claim result.detection == detection(sortie, scenario)

  Sweep { schedule: Schedule(sortie), detection: detection(sortie, scenario) }
}

pub spec fn is_passed_by_a_craft(course: Course, plan: Plan) -> Bool {
  any sortie in sorties(plan) { not Schedule(sortie).passes(course).is_empty() }
}

pub fn sweeps(plan: Plan, scenario: Scenario) -> List<Sweep> {
  claim result.size == sorties(plan).size
  claim every i, sortie in sorties(plan) { identical(result[i], sweep(sortie, scenario)) }

  sorties(plan).map(sortie => sweep(sortie, scenario))
}

// No raft counts as searched for unless a craft that the trainee sent has passed it.
pub proof fn only_craft_pass_rafts(plan: Plan, scenario: Scenario, course: Course) {
  claim if cloud.is_passed(course, sweeps(plan, scenario)) { is_passed_by_a_craft(course, plan) }
}
