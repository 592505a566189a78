// The rule that every craft gets home. Routes are in whole meters, so that their sums are exact.
import vectors { vec2 }
import ./sea { Point }

pub const meters_per_mile = 1852

// Nothing on Earth is farther away than this.
const farthest = 20_000_000

pub type Meters = Int where -farthest <= it <= farthest
pub data Waypoint { east: Meters, north: Meters }

pub fn Waypoint.nearest(point: Point) -> Waypoint {
  Waypoint { east: to_meters(point.x), north: to_meters(point.y) }
}

pub fn Waypoint.point(self) -> Point { vec2(to_miles(@east), to_miles(@north)) }

fn to_meters(miles: F64) -> Meters {
  (miles * F64(meters_per_mile)).round().to_int_clamped(-farthest, farthest)
}

pub fn to_miles(meters: Int) -> F64 { F64(meters) / F64(meters_per_mile) }

// The straight distance, rounded up, so that no leg is ever taken to be shorter than it is.
pub fn distance(from: Waypoint, to: Waypoint) -> Int {
  spec squared = (to.east - from.east) * (to.east - from.east)
    + (to.north - from.north) * (to.north - from.north)
  claim result >= 0 and result * result >= squared
  claim result == 0 or (result - 1) * (result - 1) < squared

  (east, north) = (to.east - from.east, to.north - from.north)
  square = east * east + north * north
  root = square.isqrt()
  if root * root < square { root + 1 } else { root }
}

pub spec fn sum_of_legs(waypoints: [Waypoint]) -> Int {
  if waypoints.size < 2 { return 0 }
  last = waypoints.size - 1
  sum_of_legs(waypoints[..last]) + distance(waypoints[last - 1], waypoints[last])
}

pub fn length(waypoints: [Waypoint]) -> Int {
  claim result == sum_of_legs(waypoints) and result >= 0

  var total = 0
  for i, waypoint in waypoints {
    if i > 0 { total += distance(waypoints[i - 1], waypoint) }
  }

  total
}

pub type Knots = u16 where it > 0

// Where a craft starts from, how fast it goes, and for how many minutes it can stay out.
pub data Limits { base: Waypoint, knots: Knots, endurance: u16 }

// The time that a distance takes, rounded up.
pub fn Limits.minutes_for(self, meters: Int) -> Int {
  claim 0 <= result * @knots * 1852 - meters * 60 < Int(@knots) * 1852

  (meters * 60).ceil_div(Int(@knots) * meters_per_mile)
}

// All that a craft travels in one search. Other files can't make or change a Route, so whatever
// the page draws or scores has these properties.
pub type Route { pub readonly limits: Limits, pub readonly waypoints: List<Waypoint> }
  // It leaves from the craft's base, and ends there.
  claim @waypoints.size >= 2
  claim @waypoints[0] == @limits.base and @waypoints[@waypoints.size - 1] == @limits.base
  // The trip out, the tracks, the turns and the trip home all fit in the craft's endurance.
  claim sum_of_legs(@waypoints) * 60 <= Int(@limits.knots) * meters_per_mile * @limits.endurance

// The round trip from the base through these waypoints, or none if it would take too long.
pub fn Route.through(pattern: [Waypoint], limits: Limits) -> Route? {
  spec round_trip = [limits.base] + pattern + [limits.base]
  claim if result is some(route) { route.limits == limits and route.waypoints == round_trip }
  claim (result is none)
    == (sum_of_legs(round_trip) * 60 > Int(limits.knots) * meters_per_mile * limits.endurance)

  var waypoints: List<Waypoint> = [limits.base]
  waypoints.extend(pattern)
  waypoints.push(limits.base)
  if limits.minutes_for(length(waypoints)) > limits.endurance { return none }
  Route { limits, waypoints }
}

pub fn Route.minutes(self) -> Int {
  // Even rounded up, the time that the trainee is shown never leaves a crew out of fuel.
  claim result <= @limits.endurance

  // Nor is it less than the route takes.
  claim result * @limits.knots * 1852 >= sum_of_legs(@waypoints) * 60

  @limits.minutes_for(length(@waypoints))
}

// The route without its trips out and home.
pub fn Route.pattern(self) -> [Waypoint] { @waypoints[1..@waypoints.size - 1] }

// How many hours after leaving its base the craft reaches each waypoint.
pub fn Route.hours_to_waypoints(self) -> List<F64> {
  var miles = 0.0, hours: List<F64> = [0.0]
  for i in 1..@waypoints.size {
    miles += (@waypoints[i].point() - @waypoints[i - 1].point()).length()
    hours.push(miles / F64(@limits.knots))
  }

  hours
}

// The part of the route that's behind the craft after so many minutes. It ends where the craft is.
pub fn Route.traveled(self, minutes: F64) -> List<Point> {
  var miles_left = minutes / 60.0 * F64(@limits.knots)
  var points: List<Point> = [@limits.base.point()]
  for i in 1..@waypoints.size {
    (from, to) = (@waypoints[i - 1].point(), @waypoints[i].point())
    leg = (to - from).length()
    if miles_left < leg { return points + [from.mix(to, miles_left / leg)] }
    miles_left -= leg
    points.push(to)
  }

  points
}
