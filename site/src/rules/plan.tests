import vectors { vec2 }
import ./samples { Sketch, alone, flat_calm, still }
import ./sea { Point }

test "each craft's chance at its tightest spacing is the one worked out by hand" {
  // In fog and a strong breeze, these are 1 - e^-x for coverages of 1.44, 0.576, 2.592 and 2.16.
  (craft, expected) = each(
    (Craft.helicopter, 7631),
    (Craft.plane, 4379),
    (Craft.cutter, 9251),
    (Craft.lifeboat, 8847),
  )
  tightest = Sortie.plan(craft, SearchBox(vec2(0.0, 0.0), 3.0, 2.0, 0))
  expect detection(tightest, Scenario { ..flat_calm, wind_knots: 20, visibility: :fog }) == expected
}

test "wind narrows a sweep above 15 knots and again above 25, and so does haze" {
  (wind_knots, share) = each((15, 1.0), (16, 0.8), (25, 0.8), (26, 0.6))
  weather = Scenario { ..flat_calm, wind_knots, visibility: :haze }
  expect Craft.helicopter.sweep_width(weather).is_near(0.75 * share, 1e-9)
}

test "the lifeboat gets no credit for a raft that's 30 miles to the side of its one track" {
  wide = alone(:lifeboat, SearchBox(vec2(6.0, -25.0), 10.0, 60.0, 0))
  expect cloud.detection_of(still(vec2(36.0, -25.0)), sweeps(wide, flat_calm)) == 0
}

fn miles_from_tracks(raft: Point, sortie: Sortie) -> F64 {
  ends = sortie.route.pattern().map(end => end.point())
  gaps = List.filled_by(ends.size / 2, track => {
    (from, run) = (ends[2 * track], ends[2 * track + 1] - ends[2 * track])
    (from + run * ((raft - from).dot(run) / run.dot(run)).clamp(0.0, 1.0) - raft).length()
  })

  gaps.min() else panic("a sortie has a track")
}

test "a craft gets credit only within five miles of a track" (craft: Craft, sketch: Sketch) {
  box = sketch.box()
  planned = sortie_for(craft, box) else return
  credit = sweeps(alone(craft, box), flat_calm)

  // The grid takes in the box's edges, and some water outside them. A waypoint is good to a meter.
  for ahead in -3..=3 {
    for across in -14..=14 {
      raft = box.point_at(box.length * F64(ahead) / 4.0, box.width * F64(across) / 24.0)
      expect cloud.detection_of(still(raft), credit) == 0
        or miles_from_tracks(raft, planned) <= 5.0005
    }
  }
}
