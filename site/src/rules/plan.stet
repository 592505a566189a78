// One search: a box for each craft that's sent.
import ./chance { Detection }
import ./cloud { Sweep }
import ./craft { Craft }
import ./scenario { Scenario }
import ./search_box { SearchBox }
import ./sortie { Sortie }

pub type Plan = Map<Craft, SearchBox>

// A craft whose box is refused stays at its base, so it neither finds nor rules out anything.
pub fn sorties(plan: Plan) -> List<Sortie> {
  Craft.all.filter_map(craft => sortie_for(craft, try plan.get(craft)))
}

pub fn sortie_for(craft: Craft, box: SearchBox) -> Sortie? {
  some(Sortie.plan(craft, box) catch _ { return none })
}

pub fn coverage(sortie: Sortie, scenario: Scenario) -> F64 {
  sortie.craft.sweep_width(scenario) / sortie.spacing()
}

pub fn detection(sortie: Sortie, scenario: Scenario) -> Detection {
  chance.detection_at(coverage(sortie, scenario))
}

pub fn sweep(sortie: Sortie, scenario: Scenario) -> Sweep {
  Sweep { footprint: sortie.box.footprint(), detection: detection(sortie, scenario) }
}

pub fn sweeps(plan: Plan, scenario: Scenario) -> List<Sweep> {
  sorties(plan).map(sortie => sweep(sortie, scenario))
}
