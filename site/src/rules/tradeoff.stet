// What a box would be worth at other sizes. A larger one passes more of the cloud. On Auto its
// tracks are then farther apart, and under an order there are more of them, while they fit.
import ./chance { Chance, Detection }
import ./cloud { Prospect, Spot, Sweep }
import ./estimate { Estimator }
import ./plan
import ./scenario { Scenario }
import ./search_box { SearchBox }
import ./sortie { Sortie }

// A box, what one craft stands to find with it, and its chance of seeing a raft on one pass.
pub data RatedBox { box: SearchBox, prospect: Prospect, one_pass: Detection }

// A craft that passes no raft is shown the chance of one pass.
pub fn RatedBox.seen_if_passed(self) -> Chance { @prospect.seen else @one_pass }

pub fn rate_exactly(sortie: Sortie, scenario: Scenario, spots: [Spot]) -> RatedBox {
  rate_by(sortie, scenario, sweep => cloud.prospect(spots, [sweep]))
}

fn rate_by(sortie: Sortie, scenario: Scenario, weigh: fn(Sweep) -> Prospect) -> RatedBox {
  sweep = plan.sweep(sortie, scenario)
  RatedBox { box: sortie.box, prospect: weigh(sweep), one_pass: sweep.detection }
}

// The areas that are tried, in square miles. They double at every fourth.
pub const areas = List.filled_by(29, i => 12.5 * (F64(i) / 4.0).exp2())

// The sortie's box and others with its center, shape and ordered spacing, from smallest to largest,
// each rated approximately. Sizes that the craft can't search are left out.
pub fn curve(sortie: Sortie, scenario: Scenario, estimator: Estimator) -> List<RatedBox> {
  claim every rated in result { rated.box.spacing == sortie.box.spacing }

  box = sortie.box
  others = areas.filter_map(area => {
    scale = (area / box.area()).sqrt()
    plan.sortie_for(sortie.craft, box.resized(box.length * scale, box.width * scale))
  })

  (others + [sortie])
    .map(sized => rate_by(sized, scenario, sweep => estimator.approximate_prospect(sweep)))
    .sorted_by(rated => rated.box.area())
}
