// Plain values for the tests of the rules to start from.
import vectors { vec2 }
import ./passes { Course }
import ./scenario { Scenario }
import ./sea { Point }
import ./search_box { SearchBox }

pub const flat_calm = Scenario {
  east: 0,
  north: 0,
  position_error: 2,
  hours_adrift: 10,
  wind_from: 0,
  wind_knots: 0,
  wind_veer: 0,
  current_toward: 0,
  current_tenths: 0,
  visibility: :clear,
  seed: 1,
}

pub fn drifting(start: Point, knots: Point) -> Course {
  var course: Course = [start; 7]
  for hour in 0..course.size { course[hour] = start + knots * F64(hour) }
  course
}

pub fn still(position: Point) -> Course { [position; 7] }

// A box that a test can generate, somewhere around the bight. Some are out of reach or over land.
pub data Sketch { east: i8, north: i8, length: u8, width: u8, heading: u16 }

pub fn Sketch.box(self) -> SearchBox {
  center = vec2(F64(@east), F64(@north)) * 0.25
  SearchBox(center, F64(@length) / 4.0, F64(@width) / 4.0, @heading)
}
