// The boats and aircraft. Their names and figures are invented, but are of a realistic size.
import json { Json }
import vectors { vec2 }
import ./route { Knots, Limits, Waypoint }
import ./scenario { Scenario, WindKnots }
import ./sea { Point }

// Endurance is in minutes. `best_sweep` is the sweep width in miles, in clear and calm weather, and
// `most_per_mile` is how many tracks the craft can steer in a mile of a box's width.
pub table Craft | label: Str | knots: Knots | endurance: u16 | best_sweep: F64
    | most_per_mile: Int {
  helicopter | "Helicopter" | 90  | 150 | 1.0 | 4
  plane      | "Plane"      | 150 | 150 | 0.8 | 2
  cutter     | "Cutter"     | 18  | 360 | 1.8 | 4
  lifeboat   | "Lifeboat"   | 22  | 300 | 1.2 | 5
}

pub Craft is Json

pub fn Craft.is_boat(self) -> Bool { self is :cutter | :lifeboat }

pub fn Craft.base(self) -> Point {
  match self {
    :helicopter => vec2(-22.0, 26.0)
    :plane => vec2(36.0, 28.0)
    :cutter => vec2(-14.0, -12.0)
    :lifeboat => vec2(6.0, 23.5)
  }
}

pub fn Craft.base_name(self) -> Str {
  match self {
    :helicopter => "Tern Head"
    :plane => "Marram Field"
    :cutter => "Patrol station"
    :lifeboat => "Port Sorrel"
  }
}

pub fn Craft.limits(self) -> Limits {
  // A route is held to the figures on the craft's card, from the base that's on the chart.
  claim result.knots == @knots and result.endurance == @endurance
  claim result.base == Waypoint.nearest(@base())

  Limits { base: Waypoint.nearest(@base()), knots: @knots, endurance: @endurance }
}

// Whitecaps hide a raft.
table sea_state_factor(wind: WindKnots) -> F64 {
  0..=15  => 1.0
  16..=25 => 0.8
  else    => 0.6
}

// The width of the strip that the craft's lookouts clear, in effect, as it goes along.
pub fn Craft.sweep_width(self, scenario: Scenario) -> F64 {
  @best_sweep * scenario.visibility.sweep_factor * sea_state_factor(scenario.wind_knots)
}
