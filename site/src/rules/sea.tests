import vectors { vec2 }

expect toward(90.0).x == 1.0 and toward(180.0).y == -1.0
expect bearing_of(vec2(-1.0, 1.0)) == 315
expect bearing_of(to_starboard(toward(30.0))) == 120

test "a bearing survives being turned into a direction" (bearing: Bearing) {
  expect bearing_of(toward(F64(bearing))) == bearing
}

test "there are shoals all along the shore" (hundredths: i16) {
  east = F64(hundredths) / 100.0
  expect shoreline(east) > shoal_line(east)
}

test "a straight run between two points in deep water stays in it" (from: i8, to: i8) {
  (west, east) = (F64(from), F64(to))
  expect is_deep(vec2(west, shoal_line(west)).mix(vec2(east, shoal_line(east)), 0.5))
}
