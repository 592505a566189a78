import vectors { vec2 }
import ./plain_model { tracks_ordered }
import ./samples { Sketch, plane_box }

// A box whose near edge is so many miles south of the helicopter's base.
fn south_of_base(miles: F64, side: F64 = 10.0) -> SearchBox {
  SearchBox(Craft.helicopter.base() - vec2(0.0, miles + side / 2.0), side, side, 0)
}

test "the helicopter's 225 miles buy 14 tracks in a box that's 30 miles away" {
  // The trips are 30.4 miles each, the tracks 140 and the turns 9.3, which makes 210.0. One more
  // track would add 10 miles, and end 10 miles farther from home.
  sortie = Sortie.plan(:helicopter, south_of_base(30.0))
  expect sortie.tracks == 14
  expect sortie.spacing().to_fixed(3) == "0.714"
  expect sortie.timing() == Timing { out: 21, searching: 99, home: 21, spare: 9 }
}

test "a longer trip leaves fewer tracks, and in the end none" {
  expect Sortie.plan(:helicopter, south_of_base(70.0)).tracks == 6
  expect Sortie.plan(:helicopter, south_of_base(102.5)).tracks == 1
  expect Sortie.plan(:helicopter, south_of_base(102.6)) fails Refusal.out_of_reach
}

test "tracks are never closer than the craft can steer" {
  sortie = Sortie.plan(:helicopter, south_of_base(10.0, side: 2.0))
  expect sortie.spacing() == 0.25 and sortie.is_at_tightest()
}

test "an aircraft can search the shore, but a boat can't" {
  shore = SearchBox(vec2(0.0, 22.0), 8.0, 8.0, 0)
  expect Sortie.plan(:plane, shore).tracks == 16
  expect Sortie.plan(each(Craft.cutter, Craft.lifeboat), shore) fails Refusal.over_shoals
}

test "boats are based in deep water, and aircraft on land" (craft: Craft) {
  expect if craft.is_boat() { sea.is_deep(craft.base()) } else { sea.is_land(craft.base()) }
}

test "tracks run along the heading, back and forth" {
  ends = lay_tracks(SearchBox(vec2(0.0, 0.0), 10.0, 4.0, 90), 2, -0.5).map(end => end.point())
  expect ends == [vec2(-5.0, 1.0), vec2(5.0, 1.0), vec2(5.0, -1.0), vec2(-5.0, -1.0)]
}

test "halving finds as many tracks as trying every number" (craft: Craft, sketch: Sketch) {
  box = sketch.box()
  sortie = Sortie.plan(craft, box) catch _ { return }
  expect sortie.tracks <= most_tracks(craft, box)
  for more in sortie.tracks + 1..=most_tracks(craft, box) {
    expect route_with(craft, box, more) is none
  }
}

// Each craft's base and its range in miles, written out so that no slip in the rules can move them.
table by_hand(craft: Craft) -> (F64, F64, F64) {
  :helicopter => (-22.0, 26.0, 225.0)
  :plane      => (36.0, 28.0, 375.0)
  :cutter     => (-14.0, -12.0, 108.0)
  :lifeboat   => (6.0, 23.5, 110.0)
}

fn miles_of(sortie: Sortie) -> F64 {
  points = sortie.route.waypoints.map(waypoint => waypoint.point())
  List.filled_by(points.size - 1, i => (points[i + 1] - points[i]).length()).sum()
}

test "each craft goes to the very end of its range, and no farther" {
  craft = each(Craft.all)
  (east, north, range) = by_hand(craft)

  // Its one track runs straight away from the base, and ends at half of the range.
  farthest = SearchBox(vec2(east, north - range / 2.0 + 0.5), 1.0, 1.0, 0)
  expect miles_of(Sortie.plan(craft, farthest)).is_near(range, 1e-9)
  expect Sortie.plan(craft, farthest.moved_by(vec2(0.0, -0.1))) fails Refusal.out_of_reach
}

test "a route that's measured in miles is within its craft's range" (
  craft: Craft,
  sketch: Sketch,
  spacing: Spacing?,
) {
  sortie = Sortie.plan(craft, sketch.box().with_spacing(spacing)) catch _ { return }
  (east, north, range) = by_hand(craft)
  expect sortie.route.waypoints[0].point() == vec2(east, north)
  expect miles_of(sortie) <= range + 1e-9
}

test "tracks run a box's whole length, at the stated spacing" (
  craft: Craft,
  sketch: Sketch,
  spacing: Spacing?,
) {
  box = sketch.box().with_spacing(spacing)
  sortie = Sortie.plan(craft, box) catch _ { return }
  (sin, cos) = (F64(box.heading).to_radians().sin(), F64(box.heading).to_radians().cos())

  // In the box's own frame, x is to starboard and y is ahead. A waypoint is good to a meter.
  ends = sortie.route.pattern()
    .map(end => end.point() - box.center())
    .map(end => vec2(end.x * cos - end.y * sin, end.x * sin + end.y * cos))
  for i, end in ends {
    expect end.x.is_near((F64(i / 2) + 0.5) * sortie.spacing() - box.width / 2.0, 0.001)
    side = if i % 4 is 0 | 3 { ends[0].y } else { -ends[0].y }
    expect end.y.is_near((box.length / 2.0).copysign(side), 0.001)
  }
}

test "a boat is refused whichever one of its corners is over the shoals" {
  // The shoals begin 23.8 miles north of the origin, and the top corner is 2.8 above the center.
  diamond = SearchBox(vec2(0.0, 21.2), 4.0, 4.0, each(45, 135, 225, 315))
  expect Sortie.plan(:lifeboat, diamond) fails Refusal.over_shoals
  expect Sortie.plan(:lifeboat, diamond.moved_by(vec2(0.0, -0.3))).tracks == 20
}

test "tracks may be exactly 10 miles apart, and no more" {
  box = SearchBox(vec2(6.0, 0.0), 30.0, 20.0, 0)
  sortie = Sortie.plan(:lifeboat, box)
  expect (sortie.tracks, sortie.spacing(), sortie.route.minutes()) == (2, 10.0, 245)
  expect Sortie.plan(:lifeboat, box.resized(30.0, 20.1)) fails Refusal.too_sparse
}

test "a wide box is refused for its spacing, unless it's out of reach or over the shoals" {
  wide = SearchBox(vec2(6.0, -25.0), 10.0, 60.0, 0)
  expect Sortie.plan(:lifeboat, wide) fails Refusal.too_sparse
  narrow = Sortie.plan(:lifeboat, wide.resized(10.0, 10.0))
  expect (narrow.tracks, narrow.route.minutes()) == (1, 292)
  expect Sortie.plan(:lifeboat, wide.moved_by(vec2(0.0, -35.0))) fails Refusal.out_of_reach
  expect Sortie.plan(:lifeboat, wide.moved_by(vec2(0.0, 40.0))) fails Refusal.over_shoals
}

test "a box can be too long for its tracks to be close enough" {
  box = SearchBox(vec2(10.0, 0.0), 30.0, 60.0, 0)
  expect Sortie.plan(:plane, box).tracks == 8
  expect Sortie.plan(:plane, box.resized(60.0, 60.0)) fails Refusal.too_sparse
}

test "spacing is blamed only if no number of tracks is close enough" (
  craft: Craft,
  sketch: Sketch,
) {
  box = sketch.box()
  if route_with(craft, box, 1) is none or (craft.is_boat() and not is_in_deep_water(box)) { return }
  for tracks in 1..=most_tracks(craft, box) {
    if box.width <= 10.0 * F64(tracks) and route_with(craft, box, tracks) is not none {
      expect Sortie.plan(craft, box) succeeds
      return
    }
  }

  expect Sortie.plan(craft, box) fails Refusal.too_sparse
}

test "every width and spacing has the tracks that whole numbers give" {
  // The lifeboat steers closest, so it's the one that can keep to every spacing.
  for tenths in 10..=600 {
    for spacing in 20..=1000 {
      box = SearchBox(vec2(0.0, 0.0), 1.0, F64(tenths) / 10.0, 0).with_spacing(spacing)
      expect ordered_tracks(:lifeboat, box, spacing) == tracks_ordered(:lifeboat, box)
    }
  }
}

fn refusal_of(craft: Craft, box: SearchBox) -> Refusal? {
  _ = Sortie.plan(craft, box) catch refusal { return refusal }
  none
}

test "an order is run just if it's for no more tracks than Auto has, and Auto's refusals stand" (
  craft: Craft,
  sketch: Sketch,
  spacing: Spacing,
) {
  box = sketch.box().with_spacing(spacing)
  auto = Sortie.plan(craft, sketch.box()) catch refusal {
    expect refusal_of(craft, box) == refusal
    return
  }

  wanted = tracks_ordered(craft, box) else panic("a spacing was ordered")
  if wanted <= auto.tracks {
    expect Sortie.plan(craft, box).tracks == wanted
  } else {
    expect refusal_of(craft, box) == Refusal.too_tight(wanted, auto.tracks)
  }
}

test "an order may use the last of the endurance, on Auto's own route, and no more" {
  tightest = Sortie.plan(:plane, plane_box.with_spacing(88))
  expect (tightest.tracks, tightest.timing().spare) == (16, 1)
  expect tightest.route == Sortie.plan(:plane, plane_box).route
  expect Sortie.plan(:plane, plane_box.with_spacing(87)) fails Refusal.too_tight(17, 16)
  expect Sortie.plan(:plane, plane_box.with_spacing(20)) fails Refusal.too_tight(28, 16)
}
