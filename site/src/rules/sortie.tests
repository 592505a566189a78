import vectors { vec2 }
import ./samples { Sketch }

// A box whose near edge is so many miles south of the helicopter's base.
fn south_of_base(miles: F64, side: F64 = 10.0) -> SearchBox {
  SearchBox(Craft.helicopter.base() - vec2(0.0, miles + side / 2.0), side, side, 0)
}

test "the helicopter's 225 miles buy 14 tracks in a box that's 30 miles away" {
  // The trips are 30.4 miles each, the tracks 140 and the turns 9.3, which makes 210.0. One more
  // track would add 10 miles, and end 10 miles farther from home.
  sortie = Sortie.plan(:helicopter, south_of_base(30.0))
  expect sortie.tracks == 14
  expect sortie.spacing().to_fixed(3) == "0.714"
  expect sortie.timing() == Timing { out: 21, searching: 99, home: 21, spare: 9 }
}

test "a longer trip leaves fewer tracks, and in the end none" {
  expect Sortie.plan(:helicopter, south_of_base(70.0)).tracks == 6
  expect Sortie.plan(:helicopter, south_of_base(102.5)).tracks == 1
  expect Sortie.plan(:helicopter, south_of_base(102.6)) fails Refusal.out_of_reach
}

test "tracks are never closer than the craft can steer" {
  sortie = Sortie.plan(:helicopter, south_of_base(10.0, side: 2.0))
  expect sortie.spacing() == 0.25 and sortie.is_at_tightest()
}

test "an aircraft can search the shore, but a boat can't" {
  shore = SearchBox(vec2(0.0, 22.0), 8.0, 8.0, 0)
  expect Sortie.plan(:plane, shore).tracks == 16
  expect Sortie.plan(each(Craft.cutter, Craft.lifeboat), shore) fails Refusal.over_shoals
}

test "boats are based in deep water, and aircraft on land" (craft: Craft) {
  expect if craft.is_boat() { sea.is_deep(craft.base()) } else { sea.is_land(craft.base()) }
}

test "tracks run along the heading, back and forth" {
  ends = lay_tracks(SearchBox(vec2(0.0, 0.0), 10.0, 4.0, 90), 2, -0.5).map(end => end.point())
  expect ends == [vec2(-5.0, 1.0), vec2(5.0, 1.0), vec2(5.0, -1.0), vec2(-5.0, -1.0)]
}

test "halving finds as many tracks as trying every number" (craft: Craft, sketch: Sketch) {
  box = sketch.box()
  sortie = Sortie.plan(craft, box) catch _ { return }
  expect sortie.tracks <= most_tracks(craft, box)
  for more in sortie.tracks + 1..=most_tracks(craft, box) {
    expect route_with(craft, box, more) is none
  }
}
