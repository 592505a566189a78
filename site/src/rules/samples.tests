// Plain values for the tests of the rules to start from.
import ./scenario { Scenario }

pub const flat_calm = Scenario {
  east: 0,
  north: 0,
  position_error: 2,
  hours_adrift: 10,
  wind_from: 0,
  wind_knots: 0,
  wind_veer: 0,
  current_toward: 0,
  current_tenths: 0,
  visibility: :clear,
  seed: 1,
}
