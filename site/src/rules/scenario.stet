// What's known when the alarm is raised. The cloud is worked out from this and nothing else.
import json { Json }
import vectors { vec2 }
import ./sea { Bearing, Point }

// These two ranges keep the last position in deep water.
pub type MilesEast = Int where -30 <= it <= 30
pub type MilesNorth = Int where -30 <= it <= 12

pub type PositionError = Int where 1 <= it <= 10
pub type HoursAdrift = Int where 2 <= it <= 24
pub type WindKnots = Int where 0 <= it <= 45
pub type Veer = Int where -6 <= it <= 6
pub type CurrentTenths = Int where 0 <= it <= 25
pub type Seed = Int where 1 <= it <= 9999
pub const seed_refusal = "Give a number from 1 to 9999."

pub table Visibility | label: Str    | sweep_factor: F64 {
  clear              | "Clear"       | 1.0
  haze               | "Haze"        | 0.75
  fog                | "Fog patches" | 0.45
}

pub data Scenario {
  east: MilesEast,
  north: MilesNorth,
  position_error: PositionError,  // The standard deviation each way, in miles.
  hours_adrift: HoursAdrift,      // From the last position to the first search.
  wind_from: Bearing,
  wind_knots: WindKnots,
  wind_veer: Veer,  // Degrees clockwise in each hour.
  current_toward: Bearing,
  current_tenths: CurrentTenths,  // Tenths of a knot.
  visibility: Visibility,
  seed: Seed,
}

pub Visibility is Json
pub Scenario is Json

pub fn Scenario.last_position(self) -> Point { vec2(F64(@east), F64(@north)) }

pub fn Scenario.current_knots(self) -> F64 { F64(@current_tenths) / 10.0 }

pub fn Scenario.wind_from_after(self, hours: F64) -> F64 {
  F64(@wind_from) + F64(@wind_veer) * hours
}

// The same position and weather, with another scatter and another real raft.
pub fn Scenario.next_case(self) -> Scenario { Scenario { ..self, seed: Seed.of(@seed + 1) else 1 } }

// The scenario as a short text that's safe in a link.
pub fn Scenario.code(self) -> Text { @code_parts().join("_") }

fn Scenario.code_parts(self) -> List<Text> {
  [
    "{@east}", "{@north}", "{@position_error}", "{@hours_adrift}", "{@wind_from}", "{@wind_knots}",
    "{@wind_veer}", "{@current_toward}", "{@current_tenths}", @visibility.name, "{@seed}",
  ]
}

pub fn Scenario.from_code(code: Str) -> Scenario? {
  [east, north, error, hours, wind_from, wind, veer, toward, tenths, visibility, seed] =
    code.split('_').list() else return none
  Scenario {
    east: try MilesEast.of(try east.to_int()),
    north: try MilesNorth.of(try north.to_int()),
    position_error: try PositionError.of(try error.to_int()),
    hours_adrift: try HoursAdrift.of(try hours.to_int()),
    wind_from: try Bearing.of(try wind_from.to_int()),
    wind_knots: try WindKnots.of(try wind.to_int()),
    wind_veer: try Veer.of(try veer.to_int()),
    current_toward: try Bearing.of(try toward.to_int()),
    current_tenths: try CurrentTenths.of(try tenths.to_int()),
    visibility: try Visibility.from_name(visibility),
    seed: try Seed.of(try seed.to_int()),
  }
}

// Whoever opens a link gets the scenario that it was copied from.
pub proof fn code_reads_back(scenario: Scenario) {
  claim Scenario.from_code(scenario.code()) == scenario

  prove every part in scenario.code_parts() { not part.has('_') }
}
