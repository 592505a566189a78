// What a box would be worth at other sizes. A larger one passes more of the cloud, but spreads the
// same miles of track more thinly.
import ./chance { Chance }
import ./cloud { Prospect, Spot, Sweep }
import ./estimate { Estimator }
import ./plan
import ./scenario { Scenario }
import ./search_box { SearchBox }
import ./sortie { Sortie }

pub data Odds { box: SearchBox, passed: Chance, seen: Chance, success: Chance }

pub fn odds_of(sortie: Sortie, scenario: Scenario, spots: [Spot]) -> Odds {
  odds_by(sortie, scenario, sweep => cloud.prospect(spots, [sweep]))
}

fn odds_by(sortie: Sortie, scenario: Scenario, weigh: fn(Sweep) -> Prospect) -> Odds {
  sweep = plan.sweep(sortie, scenario)
  prospect = weigh(sweep)
  Odds {
    box: sortie.box,
    passed: prospect.passed,
    seen: prospect.seen else sweep.detection,
    success: prospect.success,
  }
}

// The areas that are tried, in square miles. They double at every fourth.
pub const areas = List.filled_by(29, i => 12.5 * (F64(i) / 4.0).exp2())

// The odds of the sortie's box and of others with its center, shape and ordered spacing, from
// smallest to largest. Sizes that the craft can't search are left out.
pub fn curve(sortie: Sortie, scenario: Scenario, estimator: Estimator) -> List<Odds> {
  claim every odds in result { odds.box.spacing == sortie.box.spacing }

  box = sortie.box
  others = areas.filter_map(area => {
    scale = (area / box.area()).sqrt()
    plan.sortie_for(sortie.craft, box.resized(box.length * scale, box.width * scale))
  })

  (others + [sortie])
    .map(sized => odds_by(sized, scenario, sweep => estimator.prospect(sweep)))
    .sorted_by(odds => odds.box.area())
}
