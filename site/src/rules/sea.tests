import vectors { vec2 }

expect toward(90.0).x == 1.0 and toward(180.0).y == -1.0
expect bearing_of(vec2(-1.0, 1.0)) == 315
expect bearing_of(to_starboard(toward(30.0))) == 120

test "a bearing survives being turned into a direction" (bearing: Bearing) {
  expect bearing_of(toward(F64(bearing))) == bearing
}

test "there are shoals all along the shore" (hundredths: i16) {
  east = F64(hundredths) / 100.0
  expect shoreline(east) > shoal_line(east)
}

test "a straight run between two points in deep water stays in it" (from: i8, to: i8) {
  (west, east) = (F64(from), F64(to))
  expect is_deep(vec2(west, shoal_line(west)).mix(vec2(east, shoal_line(east)), 0.5))
}

test "no land on the chart juts out farther than the search for a landfall allows for" {
  span = each(0.002, 0.01, 0.1, 0.3, 1.0, 2.0, 6.0)
  for hundredths in -40_000..40_000 {
    west = F64(hundredths) / 100.0
    for share in [0.1, 0.5, 0.9] {
      line = shoreline(west) * (1.0 - share) + shoreline(west + span) * share
      expect line - shoreline(west + span * share) <= share * (1.0 - share) * most_bend(span)
    }
  }
}

test "a path that clips a headland's tip stops on its near side, and one just off it goes by" {
  // The land that it clips, by Port Sorrel, is about a twentieth of a mile across.
  (tip, run) = (vec2(6.15, shoreline(6.15)), vec2(each(1.0, -1.0), 0.0))
  (inside, outside) = (tip + vec2(0.0, 0.001), tip - vec2(0.0, 0.001))
  edge = landfall(inside - run, run * 1.7) else panic("it should stop")
  expect (inside - edge).dot(run) > 0.0 and is_land(edge + run * (1.7 / 256.0))
  expect landfall(outside - run, run * 1.7) is none
}

test "a path that goes nowhere meets no land, even at the water's edge" {
  expect landfall(vec2(0.0, shoreline(0.0)), vec2(0.0, 0.0)) is none
}
