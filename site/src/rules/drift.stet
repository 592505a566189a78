// Turns a scenario into many rafts that might be the real one, and follows each as it drifts.
import random { Rng }
import vectors { vec2 }
import ./passes { Course }
import ./scenario { Scenario, Seed }
import ./sea { Point }

pub const raft_count = 2000

// How far the true current may be from the forecast, as a standard deviation in knots.
const current_error = 0.25

// The ways in which one raft differs from the forecast.
data Quirks {
  start_error: Point,    // In standard deviations.
  current_error: Point,  // In knots.
  downwind: F64,         // Its leeway, as a share of the wind's speed.
  crosswind: F64,        // The same, to the right of downwind.
}

// Where a raft is at each whole hour since the last position.
pub type Wake { pub readonly hourly: List<Point> }
  claim every point in @hourly { not sea.is_land(point) }

// A raft doesn't blow straight downwind. It sails off to one side or the other, which is why a
// strong wind splits the cloud in two.
fn draw_quirks(edit rng: Rng) -> Quirks {
  side = if rng.chance(0.5) { 1.0 } else { -1.0 }
  Quirks {
    start_error: vec2(rng.normal(), rng.normal()),
    current_error: vec2(rng.normal(), rng.normal()) * current_error,
    downwind: 0.02 + 0.02 * rng.float(),
    crosswind: side * (0.01 + 0.01 * rng.float()),
  }
}

fn quirks_for(seed: Seed) -> List<Quirks> {
  var rng = random.new(seed)
  List.filled_by(raft_count, _ => draw_quirks(edit rng))
}

// The wakes of all the possible rafts. `uses nothing` rules out the clock and the browser's random
// numbers, so the same scenario always gives the same wakes.
pub fn wakes(scenario: Scenario, hours: Size) -> List<Wake> uses nothing {
  winds = List.filled_by(hours, hour => wind_during(scenario, hour))
  quirks = quirks_for(scenario.seed)
  List.filled_by(raft_count, index => {
    start = start_afloat(scenario, index, quirks[index].start_error)
    follow(start, quirks[index], scenario, winds)
  })
}

// A start that's on land is drawn again. Each raft has a stream of its own for that, so no other
// raft changes. The streams count down from -1, since the lookouts' luck counts up from 1.
fn start_afloat(scenario: Scenario, index: Int, first_error: Point) -> Point {
  spec first = start_with(scenario, first_error)
  claim not sea.is_land(result)
  claim if not sea.is_land(first) { identical(result, first) }

  var start = start_with(scenario, first_error)
  if not sea.is_land(start) { return start }
  var rng = random.stream(scenario.seed, -1 - index)
  while sea.is_land(start) {
    start = start_with(scenario, vec2(rng.normal(), rng.normal()))
  }

  start
}

fn start_with(scenario: Scenario, error: Point) -> Point {
  scenario.last_position() + error * F64(scenario.position_error)
}

fn wind_during(scenario: Scenario, hour: Int) -> Point {
  sea.toward(scenario.wind_from_after(F64(hour) + 0.5) + 180.0) * F64(scenario.wind_knots)
}

fn follow(start: Point, quirks: Quirks, scenario: Scenario, winds: [Point]) -> Wake {
  proved require not sea.is_land(start)

  forecast = sea.toward(F64(scenario.current_toward)) * scenario.current_knots()
  current = forecast + quirks.current_error
  var raft = Raft { position: start }
  var hourly: List<Point> = [start]
  for wind in winds {
    raft.move_by(current + wind * quirks.downwind + sea.to_starboard(wind) * quirks.crosswind)
    hourly.push(raft.position)
  }

  Wake { hourly }
}

type Raft { position: Point, is_ashore: Bool = false }
  claim not sea.is_land(@position)

// A raft that reaches the land stops at the water's edge, and stays there.
fn Raft.move_by(edit self, step: Point) {
  if @is_ashore { return }
  edge = sea.landfall(@position, step)
  @position = edge else (@position + step)
  @is_ashore = edge is not none
}

// Where the raft is after so many hours. A wake ends where it was last followed.
pub fn Wake.at(self, hours: F64) -> Point {
  last = @hourly.size - 1
  hour = hours.floor().to_int_clamped(0, last)
  @hourly[hour].mix(@hourly[min(hour + 1, last)], hours - F64(hour))
}

// The part of the wake that a search at this hour meets.
pub fn Wake.course_from(self, hour: Size) -> Course {
  claim every later, point in result {
    hour + later >= @hourly.size or identical(point, @hourly[hour + later])
  }

  last = @hourly.size - 1
  var course: Course = [@hourly[last]; passes.hours_followed + 1]
  for later in 0..course.size { course[later] = @hourly[min(hour + later, last)] }
  course
}
