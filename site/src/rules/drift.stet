// Turns a scenario into many rafts that might be the real one, and follows each as it drifts.
import random { Rng }
import vectors { vec2 }
import ./scenario { Scenario, Seed }
import ./sea { Point }

pub const raft_count = 2000

// How far the true current may be from the forecast, as a standard deviation in knots.
const current_error = 0.25

// The ways in which one raft differs from the forecast.
data Quirks {
  start_error: Point,    // In standard deviations.
  current_error: Point,  // In knots.
  downwind: F64,         // Its leeway, as a share of the wind's speed.
  crosswind: F64,        // The same, to the right of downwind.
}

// Where a raft is at each whole hour since the last position.
pub type Wake { pub readonly hourly: List<Point> }

// A raft doesn't blow straight downwind. It sails off to one side or the other, which is why a
// strong wind splits the cloud in two.
fn draw_quirks(edit rng: Rng) -> Quirks {
  side = if rng.chance(0.5) { 1.0 } else { -1.0 }
  Quirks {
    start_error: vec2(rng.normal(), rng.normal()),
    current_error: vec2(rng.normal(), rng.normal()) * current_error,
    downwind: 0.02 + 0.02 * rng.float(),
    crosswind: side * (0.01 + 0.01 * rng.float()),
  }
}

fn quirks_for(seed: Seed) -> List<Quirks> {
  var rng = random.new(seed)
  List.filled_by(raft_count, _ => draw_quirks(edit rng))
}

// The wakes of all the possible rafts. `uses nothing` rules out the clock and the browser's random
// numbers, so the same scenario always gives the same wakes.
pub fn wakes(scenario: Scenario, hours: Size) -> List<Wake> uses nothing {
  winds = List.filled_by(hours, hour => wind_during(scenario, hour))
  quirks_for(scenario.seed).map(quirks => follow(quirks, scenario, winds))
}

fn wind_during(scenario: Scenario, hour: Int) -> Point {
  sea.toward(scenario.wind_from_after(F64(hour) + 0.5) + 180.0) * F64(scenario.wind_knots)
}

fn follow(quirks: Quirks, scenario: Scenario, winds: [Point]) -> Wake {
  forecast = sea.toward(F64(scenario.current_toward)) * scenario.current_knots()
  current = forecast + quirks.current_error
  var raft = Raft { position: scenario.last_position() }
  raft.move_by(quirks.start_error * F64(scenario.position_error))

  var hourly: List<Point> = [raft.position]
  for wind in winds {
    raft.move_by(current + wind * quirks.downwind + sea.to_starboard(wind) * quirks.crosswind)
    hourly.push(raft.position)
  }

  Wake { hourly }
}

type Raft { position: Point, is_ashore: Bool = false }

// A raft that reaches the land stops at the water's edge, and stays there.
fn Raft.move_by(edit self, step: Point) {
  if @is_ashore { return }
  if not sea.is_land(@position + step) {
    @position += step
    return
  }

  @is_ashore = true
  for halvings in 1..=8 {
    nearer = @position + step * 0.5.powi(halvings)
    if not sea.is_land(nearer) { @position = nearer }
  }
}

// Where the raft is after so many hours. A wake ends where it was last followed.
pub fn Wake.at(self, hours: F64) -> Point {
  last = @hourly.size - 1
  hour = hours.floor().to_int_clamped(0, last)
  @hourly[hour].mix(@hourly[min(hour + 1, last)], hours - F64(hour))
}
