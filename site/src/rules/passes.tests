import random
import vectors { vec2 }
import ./craft { Craft }
import ./plain_model { minutes_of_passes, raft_at }
import ./plan
import ./samples { Sketch, drifting, still }
import ./search_box { SearchBox }

expect Craft.all.all(craft => craft.endurance <= hours_followed * 60)

// Its tracks are at 14, 12, 10 and 8 west, and each takes an hour.
fn four_tracks() -> Sortie {
  Sortie.plan(:cutter, SearchBox(vec2(-11.0, 0.0), 18.0, 8.0, 0))
}

fn minutes_for(course: Course) -> List<Text> {
  Schedule(four_tracks()).passes(course).map(pass => (pass.hours * 60.0).to_fixed(1))
}

test "the cutter starts northward from 14 west and 9 south, at minute 10" {
  sortie = four_tracks()
  expect sortie.tracks == 4 and sortie.route.traveled(10.0)[1] == vec2(-14.0, -9.0)
  expect minutes_for(still(vec2(-14.0, -9.0))) == ["10.0"]
  expect minutes_for(still(vec2(-14.0, 9.0))) == ["70.0"]
}

test "a still raft is passed once, even on the line between two tracks" {
  expect minutes_for(still(vec2(each(-12.5, -13.0), 0.0))) == ["106.7"]
}

test "a raft that drifts in from outside, and keeps pace with the tracks, is passed on each" {
  expect minutes_for(drifting(vec2(-15.2, 0.0), vec2(1.8, 0.0)))
    == ["40.0", "106.7", "173.3", "240.0"]
}

test "a raft that drifts against the tracks can slip between them" {
  expect minutes_for(drifting(vec2(-11.5, 0.0), vec2(-1.8, 0.0))).is_empty()
}

test "a raft near the end of the box is passed on every other track" {
  expect minutes_for(drifting(vec2(-14.5, 8.0), vec2(1.8, 0.0))) == ["80.0", "213.3"]
}

test "a raft isn't passed on the trip out, a turn or the trip home" {
  raft = each(vec2(-14.0, -10.0), vec2(-13.0, 9.01), vec2(-11.0, -10.5))
  expect minutes_for(still(raft)).is_empty()
}

test "a still raft is passed once if it's in the box, and otherwise never" (
  craft: Craft,
  sketch: Sketch,
) {
  box = sketch.box()
  sortie = plan.sortie_for(craft, box) else return
  schedule = Schedule(sortie)

  // The grid has the box's edges, every track and every line between two, and some water outside.
  for ahead in -3..=3 {
    for across in -sortie.tracks - 2..=sortie.tracks + 2 {
      raft = box.point_at(box.length * F64(ahead) / 4.0, sortie.spacing() * F64(across) / 2.0)
      expect schedule.passes(still(raft)).size == if box.footprint().covers(raft) { 1 } else { 0 }
    }
  }
}

// Rafts in and around the box, whose drift changes each hour, and is up to 7 knots.
fn courses_around(box: SearchBox, seed: Int) -> List<Course> {
  var rng = random.new(seed)
  List.filled_by(200, _ => {
    (ahead, across) = (1.5 * rng.float() - 0.75, 1.5 * rng.float() - 0.75)
    var course = still(box.point_at(box.length * ahead, box.width * across))
    (set, knots) = (360.0 * rng.float(), 7.0 * rng.float())
    for hour in 1..course.size {
      course[hour] = course[hour - 1] + sea.toward(set + 90.0 * rng.float()) * knots * rng.float()
    }

    course
  })
}

test "the passes are those that a plain model finds" (craft: Craft, sketch: Sketch, seed: Int) {
  sortie = plan.sortie_for(craft, sketch.box()) else return
  schedule = Schedule(sortie)
  for course in courses_around(sortie.box, seed) {
    (found, wanted) = (schedule.passes(course), minutes_of_passes(sortie, course))
    expect found.size == wanted.size
    for i, pass in found { expect (pass.hours * 60.0).is_near(wanted[i], 1e-6) }
  }
}

test "at a pass, the craft is on its track, level with the raft and within five miles of it" (
  craft: Craft,
  sketch: Sketch,
  seed: Int,
) {
  sortie = plan.sortie_for(craft, sketch.box()) else return
  (schedule, forward) = (Schedule(sortie), sea.toward(F64(sortie.box.heading)))
  for course in courses_around(sortie.box, seed) {
    for pass in schedule.passes(course) {
      trail = sortie.route.traveled(pass.hours * 60.0)
      gap = raft_at(course, pass.hours * 60.0) - trail[trail.size - 1]

      // A waypoint is good to a meter.
      expect trail.size == 2 * pass.track + 3 and gap.dot(forward).abs() < 0.0005
      expect gap.length() <= min(sortie.spacing() / 2.0, 5.0) + 0.0005
    }
  }
}
