// What's known when the alarm is raised. The cloud is worked out from this and nothing else.
import json { Json }
import vectors { vec2 }
import ./sea { Bearing, Point }
import ./span { Span }

// These two ranges keep the last position in deep water.
pub const east_span = Span { low: -30, high: 30 }
pub const north_span = Span { low: -30, high: 12 }

pub const error_span = Span { low: 1, high: 10 }
pub const adrift_span = Span { low: 2, high: 24 }
pub const wind_span = Span { low: 0, high: 45 }
pub const veer_span = Span { low: -6, high: 6 }
pub const current_span = Span { low: 0, high: 25 }

pub type MilesEast = Int where east_span.low <= it <= east_span.high
pub type MilesNorth = Int where north_span.low <= it <= north_span.high
pub type PositionError = Int where error_span.low <= it <= error_span.high
pub type HoursAdrift = Int where adrift_span.low <= it <= adrift_span.high
pub type WindKnots = Int where wind_span.low <= it <= wind_span.high
pub type Veer = Int where veer_span.low <= it <= veer_span.high
pub type CurrentTenths = Int where current_span.low <= it <= current_span.high
pub type Seed = Int where 1 <= it <= 9999
pub const seed_refusal = "Give a number from 1 to 9999."

pub table Visibility | label: Str    | sweep_factor: F64 {
  clear              | "Clear"       | 1.0
  haze               | "Haze"        | 0.75
  fog                | "Fog patches" | 0.45
}

pub data Scenario {
  east: MilesEast,
  north: MilesNorth,
  position_error: PositionError,  // The standard deviation each way, in miles.
  hours_adrift: HoursAdrift,      // From the last position to the first search.
  wind_from: Bearing,
  wind_knots: WindKnots,
  wind_veer: Veer,  // Degrees clockwise in each hour.
  current_toward: Bearing,
  current_tenths: CurrentTenths,  // Tenths of a knot.
  visibility: Visibility,
  seed: Seed,
}

pub Visibility is Json
pub Scenario is Json

pub fn Scenario.last_position(self) -> Point { vec2(F64(@east), F64(@north)) }

pub fn Scenario.current_knots(self) -> F64 { F64(@current_tenths) / 10.0 }

pub fn Scenario.wind_from_after(self, hours: F64) -> F64 {
  F64(@wind_from) + F64(@wind_veer) * hours
}

// The same position and weather, with another scatter and another real raft.
pub fn Scenario.next_case(self) -> Scenario { Scenario { ..self, seed: Seed.of(@seed + 1) else 1 } }

// The scenario as a short text that's safe in a link.
pub fn Scenario.code(self) -> Text { @code_parts().join("_") }

fn Scenario.code_parts(self) -> List<Text> {
  [
    "{@east}", "{@north}", "{@position_error}", "{@hours_adrift}", "{@wind_from}", "{@wind_knots}",
    "{@wind_veer}", "{@current_toward}", "{@current_tenths}", @visibility.name, "{@seed}",
  ]
}

pub fn Scenario.from_code(code: Str) -> Scenario? {
  [east, north, error, hours, wind_from, wind, veer, toward, tenths, visibility, seed] =
    code.split('_').list() else return none
  Scenario {
    east: try MilesEast.of(try east.to_int()),
    north: try MilesNorth.of(try north.to_int()),
    position_error: try PositionError.of(try error.to_int()),
    hours_adrift: try HoursAdrift.of(try hours.to_int()),
    wind_from: try Bearing.of(try wind_from.to_int()),
    wind_knots: try WindKnots.of(try wind.to_int()),
    wind_veer: try Veer.of(try veer.to_int()),
    current_toward: try Bearing.of(try toward.to_int()),
    current_tenths: try CurrentTenths.of(try tenths.to_int()),
    visibility: try Visibility.from_name(visibility),
    seed: try Seed.of(try seed.to_int()),
  }
}

// Whoever opens a link gets the scenario that it was copied from.
pub proof fn code_reads_back(scenario: Scenario) {
  claim Scenario.from_code(scenario.code()) == scenario

  prove every part in scenario.code_parts() { not part.has('_') }
}
