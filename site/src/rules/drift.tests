import vectors { vec2 }
import ./presets { presets }
import ./samples { flat_calm, trawler }
import ./scenario { MilesEast, MilesNorth, Scenario }
import ./sea { Point }

fn positions(scenario: Scenario, hours: Size) -> List<Point> {
  wakes(scenario, hours).map(wake => wake.at(F64(hours)))
}

fn middle(points: [Point]) -> Point {
  vec2(points.sum(point => point.x), points.sum(point => point.y)) * (1.0 / F64(points.size))
}

fn is_near(a: Point, b: Point) -> Bool { (a - b).length() < 0.25 }

test "the same scenario gives the same cloud, and another seed gives another" {
  expect positions(flat_calm, 10) == positions(flat_calm, 10)
  expect positions(flat_calm, 10) != positions(Scenario { ..flat_calm, seed: 2 }, 10)
}

// These were recorded, and not worked out. A link or a saved exercise holds only its scenario, so a
// change here gives its owner another cloud than the one that they planned over.
test "each exercise has its recorded cloud" {
  (index, first, all) = each(
    (0, vec2(23.576950, -6.666173), vec2(23.433237, -8.314650)),
    (1, vec2(-25.239807, 8.657517), vec2(-14.166344, -5.785597)),
    (2, vec2(27.508294, 21.615669), vec2(8.491388, 23.455180)),
    (3, vec2(47.181808, -66.606823), vec2(29.042515, -73.128964)),
  )
  rafts = positions(presets[index].scenario, 30)
  expect (rafts[0] - first).length() < 1e-6 and (middle(rafts) - all).length() < 1e-6
}

test "the trawler's and the beacon's clouds are their recorded ones at every hour" {
  (index, all) = each(
    (0, vec2(14.966677153938782, -2.5326548474440798)),
    (3, vec2(21.00013596286536, -54.71836068783392)),
  )
  scenario = presets[index].scenario
  expect middle(wakes(scenario, scenario.hours_adrift + 30).flat_map(wake => wake.hourly)) == all
}

test "following the rafts for longer doesn't change where they were" {
  windy = Scenario { ..flat_calm, wind_knots: 30, wind_veer: 4 }
  expect wakes(windy, 30).map(wake => wake.at(10.0)) == positions(windy, 10)
}

test "a current of 1.5 knots carries the cloud 15 miles its own way in 10 hours" {
  scenario = Scenario { ..flat_calm, east: -5, north: 2, current_toward: 90, current_tenths: 15 }
  expect is_near(middle(positions(scenario, 10)), vec2(10.0, 2.0))
}

test "a north wind blows the cloud south at 3% of its speed" {
  expect is_near(middle(positions(Scenario { ..flat_calm, wind_knots: 20 }, 10)), vec2(0.0, -6.0))
}

test "a wind that veers from north to east bends the drift through a quarter circle" {
  // The arc is 9 miles long, so its radius is 5.73.
  scenario = Scenario { ..flat_calm, wind_knots: 20, wind_veer: 6 }
  expect is_near(middle(positions(scenario, 15)), vec2(-5.73, -5.73))
}

test "the cloud starts as wide as the position's error, and spreads" {
  // After 10 hours the current's error adds 2.5 miles, and 2² + 2.5² is 10.25.
  (hours, variance) = each((0, 4.0), (10, 10.25))
  found = positions(flat_calm, hours).sum(point => point.x * point.x) / F64(raft_count)
  expect (found / variance).is_near(1.0, 0.1)
}

fn linked(code: Str) -> Scenario { Scenario.from_code(code) else panic("that isn't a code") }

// How far a point is due south of the shoreline.
fn offing(point: Point) -> F64 { sea.shoreline(point.x) - point.y }

test "an offshore gale starts no raft on the beach, and leaves few there" {
  rafts = wakes(linked("-30_12_10_12_320_40_0_100_8_clear_1107"), 13)
  expect rafts.count(wake => wake.at(0.0) == wake.at(1.0)) == 0
  expect rafts.count(wake => offing(wake.at(0.0)) <= 0.5) < 100
  expect rafts.count(wake => wake.at(12.0) == wake.at(13.0)) < 20
}

// The same weather, from a last position that's only a few miles off the coast.
fn inshore(scenario: Scenario) -> Scenario { Scenario { ..scenario, north: 12 } }

// The offings of 20,000 starts from the scenario's spread, leaving out those that are on land.
fn offings_afloat(scenario: Scenario) -> List<F64> {
  var rng = random.new(0)
  List
    .filled_by(20_000, _ => vec2(rng.normal(), rng.normal()) * F64(scenario.position_error))
    .map(error => offing(scenario.last_position() + error))
    .filter(miles => miles >= 0.0)
}

test "starts have the position's spread over the water, right up to the shore" (given: Scenario) {
  scenario = inshore(given)
  (starts, wanted) = (positions(scenario, 0).map(offing), offings_afloat(scenario))
  expect starts.all(miles => miles >= 0.0)
  for within in [0.1, 0.5, 2.0, 5.0, 10.0, 20.0] {
    share = F64(wanted.count(miles => miles < within)) / F64(wanted.size)

    // This is five standard deviations of the count, and a little more for a share that's tiny.
    allowed = 5.0 * (2000.0 * share * (1.0 - share)).sqrt() + 5.0
    expect F64(starts.count(miles => miles < within)).is_near(2000.0 * share, allowed)
  }
}

fn first_starts(scenario: Scenario) -> List<Point> {
  quirks_for(scenario.seed)
    .map(quirks => scenario.last_position() + quirks.start_error * F64(scenario.position_error))
}

test "a raft whose first start is on water keeps it" (given: Scenario) {
  scenario = inshore(given)
  starts = positions(scenario, 0)
  for i, first in first_starts(scenario) { expect (starts[i] == first) == (offing(first) >= 0.0) }
}

test "with a vague position, 1,880 of the trawler's rafts have their recorded starts" {
  vague = Scenario { ..trawler, position_error: 10 }
  starts = positions(vague, 0)
  kept = first_starts(vague).filter(first => starts.has(first))
  expect kept.size == 1880 and (middle(kept) - vec2(-5.851729, 7.990684)).length() < 1e-6
  expect wakes(vague, 1).count(wake => wake.at(0.0) == wake.at(1.0)) == 0
}

test "rafts that are blown ashore stay at the water's edge" {
  onshore = Scenario { ..flat_calm, north: 12, wind_from: 180, wind_knots: 45, current_tenths: 25 }
  for wake in wakes(onshore, 24) {
    end = wake.at(24.0)
    expect end == wake.at(20.0)
    expect 0.0 <= sea.shoreline(end.x) - end.y < 0.1
  }
}

// The land on a straight path, in miles, to about a hundredth of a mile.
fn land_between(from: Point, to: Point) -> F64 {
  if sea.is_deep(from) and sea.is_deep(to) { return 0.0 }
  miles = (to - from).length()
  parts = 1 + (miles * 100.0).to_int_clamped()
  var land = 0.0
  for part in 0..parts {
    if offing(from.mix(to, (F64(part) + 0.5) / F64(parts))) < 0.0 { land += miles / F64(parts) }
  }

  land
}

fn land_crossed(path: [Point]) -> F64 {
  List.filled_by(path.size - 1, hour => land_between(path[hour], path[hour + 1])).sum()
}

const along_the_coast = linked("-30_10_3_12_230_45_0_50_25_clear_1107")

test "no raft drifts over a headland in two of the exercises, or in a gale along the coast" {
  scenario = each(presets[1].scenario, presets[2].scenario, along_the_coast)
  rafts = wakes(scenario, scenario.hours_adrift + 24)
  expect rafts.count(wake => land_crossed(wake.hourly) > 0.1) == 0
}

// Where the wind and current would take a raft in one hour, if there were no land.
fn free_step(quirks: Quirks, scenario: Scenario, hour: Int) -> Point {
  downwind = F64(scenario.wind_from + 180) + F64(scenario.wind_veer) * (F64(hour) + 0.5)
  leeway = sea.toward(downwind) * quirks.downwind + sea.toward(downwind + 90.0) * quirks.crosswind
  current = sea.toward(F64(scenario.current_toward)) * (F64(scenario.current_tenths) / 10.0)
  current + quirks.current_error + leeway * F64(scenario.wind_knots)
}

test "a raft drifts freely until its path first meets land, and stays there" (given: Scenario) {
  scenario = inshore(given)
  hours = scenario.hours_adrift + 30
  quirks = quirks_for(scenario.seed)
  for i, wake in wakes(scenario, hours)[..200] {
    expect land_crossed(wake.hourly) <= 0.1
    for hour in 0..hours {
      (from, to) = (wake.hourly[hour], wake.hourly[hour + 1])
      step = free_step(quirks[i], scenario, hour)
      if (from + step - to).length() < 1e-9 { continue }

      (made, direction) = ((to - from).length(), step.normalize_or_zero())
      expect made < step.length() and (from + direction * made - to).length() < 1e-9
      expect offing(to) >= 0.0 and offing(to + step * (1.0 / 256.0)) < 0.0
      expect wake.hourly[hour + 1..].all(later => later == to)
      break
    }
  }
}

test "every last position is in deep water" (east: MilesEast, north: MilesNorth) {
  expect sea.is_deep(Scenario { ..flat_calm, east, north }.last_position())
}

expect Wake { hourly: [vec2(0.0, 0.0), vec2(4.0, 8.0)] }.at(0.25) == vec2(1.0, 2.0)
