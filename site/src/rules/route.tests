import vectors { vec2 }

fn at_miles(east: F64, north: F64) -> Waypoint { Waypoint.nearest(vec2(east, north)) }

// At 12 knots, the 12 miles round a 3-4-5 triangle take exactly an hour.
const one_hour = Limits { base: at_miles(0.0, 0.0), knots: 12, endurance: 60 }
const triangle = [at_miles(3.0, 0.0), at_miles(3.0, 4.0)]

expect distance(Waypoint { east: 0, north: 0 }, Waypoint { east: -3, north: 4 }) == 5
expect distance(Waypoint { east: 0, north: 0 }, Waypoint { east: 1, north: 1 }) == 2

test "a route may use all of the endurance" {
  route = Route.through(triangle, one_hour) else panic("it should fit")
  expect route.minutes() == 60
  expect route.pattern() == triangle
}

test "a route that's a meter too long is refused" {
  farther = Waypoint { east: 3 * 1852, north: 4 * 1852 + 1 }
  expect Route.through([triangle[0], farther], one_hour) is none
}

test "a craft isn't sent where it could reach but not return from" {
  expect Route.through([at_miles(7.0, 0.0)], one_hour) is none
}

test "a craft moves along its route at its speed, and stops at its base" {
  route = Route.through(triangle, one_hour) else panic("it should fit")
  expect route.traveled(30.0) == [vec2(0.0, 0.0), vec2(3.0, 0.0), vec2(3.0, 3.0)]
  expect route.traveled(500.0).last() == vec2(0.0, 0.0)
}

test "a craft reaches each waypoint when its speed says" {
  route = Route.through(triangle, one_hour) else panic("it should fit")
  expect route.hours_to_waypoints() == [0.0, 3.0 / 12.0, 7.0 / 12.0, 1.0]
}
