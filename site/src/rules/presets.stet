// The exercises that come with the page. Each teaches something that the others don't.
import ./scenario { Scenario }

pub data Preset { key title: Str, story: Str, scenario: Scenario }

pub fn Preset.describes(self, given: Scenario) -> Bool {
  given == Scenario { ..@scenario, seed: given.seed }
}

pub const presets = [
  Preset {
    title: "Overdue trawler",
    story: "The Ada Pascoe sent one mayday at dusk, and her crew took to the raft. It's now dawn.",
    scenario: Scenario {
      east: -6,
      north: 9,
      position_error: 3,
      hours_adrift: 12,
      wind_from: 290,
      wind_knots: 18,
      wind_veer: 3,
      current_toward: 100,
      current_tenths: 8,
      visibility: :clear,
      seed: 1107,
    },
  },
  Preset {
    title: "Split by the gale",
    story: "A good fix, and then a gale. The raft has sailed off to one side of the wind, but which?",
    scenario: Scenario {
      east: 26,
      north: 10,
      position_error: 1,
      hours_adrift: 16,
      wind_from: 65,
      wind_knots: 42,
      wind_veer: 0,
      current_toward: 270,
      current_tenths: 2,
      visibility: :clear,
      seed: 2310,
    },
  },
  Preset {
    title: "Lee shore",
    story: "A yacht's raft is blowing onto the coast in fog. Only aircraft can search the shoals.",
    scenario: Scenario {
      east: -12,
      north: 3,
      position_error: 4,
      hours_adrift: 12,
      wind_from: 195,
      wind_knots: 24,
      wind_veer: 1,
      current_toward: 60,
      current_tenths: 6,
      visibility: :fog,
      seed: 3452,
    },
  },
  Preset {
    title: "Edge of range",
    story: "A beacon was heard once, far offshore. The current takes it farther from help each hour.",
    scenario: Scenario {
      east: 10,
      north: -26,
      position_error: 3,
      hours_adrift: 6,
      wind_from: 340,
      wind_knots: 12,
      wind_veer: -2,
      current_toward: 165,
      current_tenths: 14,
      visibility: :haze,
      seed: 4721,
    },
  },
]
