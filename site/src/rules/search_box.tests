import json
import ./samples { plane_box }

test "every spacing from 0.2 to 10 miles reads back, and goes to the nearest hundredth" {
  for hundredths in 20..=1000 {
    expect nearest_spacing(in_miles(hundredths)) == hundredths
    if hundredths == 1000 { continue }
    expect nearest_spacing(F64(10 * hundredths + 4) / 1000.0) == hundredths
    expect nearest_spacing(F64(10 * hundredths + 5) / 1000.0) == hundredths + 1
  }
}

test "a spacing that's out of range isn't rounded into it" {
  expect nearest_spacing(each(-1.0, 0.0, 0.19, 0.196, 10.004, 10.5, 1e300)) is none
}

test "a box keeps its spacing as it's moved, resized and turned" (spacing: Spacing?) {
  box = plane_box.with_spacing(spacing)
  expect box.moved_by(vec2(1.0, -2.0)).resized(5.0, 6.0).turned_by(10)
    == SearchBox { east: 10.0, north: 2.0, length: 5.0, width: 6.0, heading: 54, spacing }
}

test "a box covers what's along its heading" {
  footprint = SearchBox(vec2(1.0, 1.0), 10.0, 2.0, 45).footprint()
  expect footprint.covers(vec2(4.0, 4.0))
  expect not footprint.covers(vec2(5.0, 5.0))
  expect not footprint.covers(vec2(-2.0, 4.0))
}

test "a saved box keeps its spacing, and one that was saved without any is on Auto" {
  box = json.decode<SearchBox>(`{"east":9,"north":4,"length":19,"width":14,"heading":44}`)
  expect box == plane_box and box.spacing is none
  expect json.decode<SearchBox>(json.encode(box.with_spacing(119))).spacing == 119
}
