// Plain values for the tests of the rules to start from.
import vectors { vec2 }
import ./craft { Craft }
import ./passes { Course }
import ./plan { Plan }
import ./presets { presets }
import ./scenario { Scenario }
import ./sea { Point }
import ./search_box { SearchBox }

pub const flat_calm = Scenario {
  east: 0,
  north: 0,
  position_error: 2,
  hours_adrift: 10,
  wind_from: 0,
  wind_knots: 0,
  wind_veer: 0,
  current_toward: 0,
  current_tenths: 0,
  visibility: :clear,
  seed: 1,
}

pub const trawler = presets[0].scenario

pub fn alone(craft: Craft, box: SearchBox) -> Plan { Map.of([craft], sent => (sent, box)) }

// A box on the trawler's cloud whose tracks work the same way as the drift.
pub const with_the_drift = SearchBox(vec2(8.0, 0.0), 16.0, 11.0, 50)

// The plane's box on the trawler's cloud, which is worth 39.7% on Auto.
pub const plane_box = SearchBox(vec2(9.0, 4.0), 19.0, 14.0, 44)

// A plan for the trawler's first search, which is worth 59.0%.
pub fn four_craft() -> Plan {
  var search = alone(:cutter, with_the_drift)
  search[:helicopter] = SearchBox(vec2(8.0, 4.0), 9.0, 13.0, 300)
  search[:plane] = plane_box
  search[:lifeboat] = SearchBox(vec2(8.0, 9.0), 13.0, 13.0, 324)
  search
}

pub fn drifting(start: Point, knots: Point) -> Course {
  var course: Course = [start; 7]
  for hour in 0..course.size { course[hour] = start + knots * F64(hour) }
  course
}

pub fn still(position: Point) -> Course { [position; 7] }

// A box that a test can generate, somewhere around the bight. Some are out of reach or over land.
pub data Sketch { east: i8, north: i8, length: u8, width: u8, heading: u16 }

pub fn Sketch.box(self) -> SearchBox {
  center = vec2(F64(@east), F64(@north)) * 0.25
  SearchBox(center, F64(@length) / 4.0, F64(@width) / 4.0, @heading)
}
