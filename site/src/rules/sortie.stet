// Fits back-and-forth tracks into a box: those that were ordered, or on Auto, as many as the craft
// has the endurance for.
import ./craft { Craft }
import ./route { Route, Waypoint }
import ./sea
import ./search_box { SearchBox, Side, Spacing, in_miles }

pub type Sortie {
  pub readonly craft: Craft,
  pub readonly box: SearchBox,
  pub readonly tracks: Int,
  pub readonly route: Route,
}
  // The route is held to this craft's own base, speed and endurance.
  claim @route.limits == @craft.limits()
  // At the speed on its card, the craft is home within the time on its card. A mile is 1852 meters.
  claim route.sum_of_legs(@route.waypoints) * 60 <= Int(@craft.knots) * 1852 * @craft.endurance
  // It includes both ends of every track that the sortie is given credit for.
  claim @tracks >= 1 and @route.waypoints.size == 2 * @tracks + 2
  claim @route.waypoints
    == [@route.limits.base] + pattern(@box, @tracks, @route.limits.base) + [@route.limits.base]
  // Each track answers for a strip of the box, which reaches at most five miles to either side.
  claim @box.width / F64(@tracks) <= 10.0
  // No craft runs other tracks than those that were ordered.
  claim if @box.spacing is some(spacing) { @tracks == ordered_tracks(@craft, @box, spacing) }

pub type Refusal = out_of_reach | over_shoals | too_sparse | too_tight(ordered: Int, time_for: Int)

// How far apart tracks may be, in miles.
pub const widest_spacing = 10

// A box needs only to keep a boat afloat, to have room for tracks that are close enough, and to
// leave time for any that were ordered.
pub spec fn can_search(craft: Craft, box: SearchBox) -> Bool {
  (not craft.is_boat() or is_in_deep_water(box))
    and tightest_fit(craft, box) is some((tracks, _))
    and box.width / F64(tracks) <= 10.0
    and has_time_for_order(craft, box)
}

spec fn has_time_for_order(craft: Craft, box: SearchBox) -> Bool {
  spacing = box.spacing else return true
  route_with(craft, box, ordered_tracks(craft, box, spacing)) is not none
}

pub fn Sortie.plan(craft: Craft, box: SearchBox) -> Sortie {
  claim succeeds == can_search(craft, box)
  claim if succeeds { result.craft == craft and identical(result.box, box) }

  // The spacing is only blamed if nothing else is wrong.
  spec is_aground = craft.is_boat() and not is_in_deep_water(box)
  claim (fails Refusal.over_shoals) == is_aground
  claim (fails Refusal.out_of_reach) == (not is_aground and route_with(craft, box, 1) is none)

  // An order is only blamed if the box could be searched on Auto.
  spec fits_on_auto = tightest_fit(craft, box) is some((most, _)) and box.width / F64(most) <= 10.0
  claim (fails Refusal.too_tight(_, _))
    == (not is_aground and fits_on_auto and not has_time_for_order(craft, box))

  // The tracks are no tighter than the craft can steer. On Auto, they're as tight as they can be.
  claim if succeeds { result.tracks <= most_tracks(craft, box) }
  claim if succeeds and box.spacing is none and result.tracks < most_tracks(craft, box) {
    route_with(craft, box, result.tracks + 1) is none
  }

  if craft.is_boat() and not is_in_deep_water(box) { fail Refusal.over_shoals }
  (tracks, longest) = tightest_fit(craft, box) else fail Refusal.out_of_reach
  if box.width / F64(tracks) > F64(widest_spacing) { fail Refusal.too_sparse }
  spacing = box.spacing else return Sortie { craft, box, tracks, route: longest }

  // An order doesn't stretch the endurance, and fewer tracks wouldn't be what was ordered.
  ordered = ordered_tracks(craft, box, spacing)
  as_ordered = route_with(craft, box, ordered) else fail Refusal.too_tight(ordered, tracks)
  Sortie { craft, box, tracks: ordered, route: as_ordered }
}

// The fewest tracks that are no farther apart than the spacing, or else all that can be steered.
fn ordered_tracks(craft: Craft, box: SearchBox, spacing: Spacing) -> Int {
  claim 1 <= result <= most_tracks(craft, box)
  claim box.width <= F64(result * spacing) / 100.0 or result == most_tracks(craft, box)
  claim every fewer in 1..result { box.width > F64(fewer * spacing) / 100.0 }

  // No order leaves a raft in the box more than five miles from a track.
  claim box.width / F64(result) <= 10.0

  var tracks = 1
  while tracks < most_tracks(craft, box) and not spans(box, tracks, spacing) { tracks += 1 }
  proof is_close_enough(box.width, tracks, spacing)
  tracks
}

// Rounding can't take tracks that keep to an order over the limit. Seven are enough for any box.
proof fn is_close_enough(width: Side, tracks: Int, spacing: Spacing) {
  claim if 1 <= tracks <= 300 and width <= F64(tracks * spacing) / 100.0 {
    width / F64(tracks) <= 10.0
  }

  cases tracks == 1, tracks == 2, tracks == 3, tracks == 4, tracks == 5, tracks == 6
}

// Whether so many tracks at this spacing take in the box's width. It multiplies whole hundredths,
// since in floats 8.4 / 1.2 is just over 7.
fn spans(box: SearchBox, tracks: Int, spacing: Spacing) -> Bool {
  box.width <= in_miles(tracks * spacing)
}

// The most tracks that the craft can steer and has time for, and their route.
fn tightest_fit(craft: Craft, box: SearchBox) -> (Int, Route)? {
  claim (result is none) == (route_with(craft, box, 1) is none)
  claim if result is some((tracks, longest)) {
    1 <= tracks <= most_tracks(craft, box)
      and identical(route_with(craft, box, tracks), some(longest))
      and (tracks == most_tracks(craft, box) or route_with(craft, box, tracks + 1) is none)
  }

  var longest = try route_with(craft, box, 1)

  // Each track that's added makes the route longer, so the limit can be found by halving.
  var tracks = 1, too_many = most_tracks(craft, box) + 1
  while too_many - tracks > 1 {
    invariant too_many > most_tracks(craft, box)
      or (too_many > tracks and route_with(craft, box, too_many) is none)

    middle = (tracks + too_many) / 2
    if route_with(craft, box, middle) is some(longer) {
      (tracks, longest) = (middle, longer)
    } else {
      too_many = middle
    }
  }

  (tracks, longest)
}

// Deep water is convex, so the corners speak for the whole box, and for the trips to and from it.
fn is_in_deep_water(box: SearchBox) -> Bool {
  claim result == every corner in box.corners() { sea.is_deep(corner) }

  box.corners().all(sea.is_deep)
}

fn most_tracks(craft: Craft, box: SearchBox) -> Int {
  claim result >= 1
  claim F64(result) <= box.width * F64(craft.most_per_mile) < F64(result) + 1.0

  (box.width * F64(craft.most_per_mile)).floor().to_int_clamped()
}

fn route_with(craft: Craft, box: SearchBox, tracks: Int) -> Route? {
  spec base = craft.limits().base
  spec meters = route.sum_of_legs([base] + pattern(box, tracks, base) + [base])
  claim (result is none) == (meters * 60 > Int(craft.knots) * 1852 * craft.endurance)
  claim if result is some(found) {
    found.limits == craft.limits()
      and found.waypoints == [base] + pattern(box, tracks, base) + [base]
  }

  limits = craft.limits()
  Route.through(pattern(box, tracks, limits.base), limits)
}

// The tracks, begun from whichever end of the box makes the trips out and home shorter.
fn pattern(box: SearchBox, tracks: Int, base: Waypoint) -> List<Waypoint> {
  (from_astern, from_ahead) = (lay_tracks(box, tracks, -0.5), lay_tracks(box, tracks, 0.5))
  if transit(from_astern, base) <= transit(from_ahead, base) { from_astern } else { from_ahead }
}

// The two ends of each track. The outer tracks are half a spacing inside the box's edges.
fn lay_tracks(box: SearchBox, tracks: Int, first_end: F64) -> List<Waypoint> {
  claim result.size == 2 * max(tracks, 0)

  var ends = List<Waypoint>(), ahead = first_end * box.length
  for track in 0..tracks {
    across = ((F64(track) + 0.5) / F64(tracks) - 0.5) * box.width
    ends.push(Waypoint.nearest(box.point_at(ahead, across)))
    ahead = -ahead
    ends.push(Waypoint.nearest(box.point_at(ahead, across)))
  }

  ends
}

fn transit(ends: [Waypoint], base: Waypoint) -> Int {
  route.distance(base, ends[0]) + route.distance(ends[ends.size - 1], base)
}

pub fn Sortie.spacing(self) -> F64 { @box.width / F64(@tracks) }

// Whether it's the craft's steering, and not its endurance, that rules out another track.
pub fn Sortie.is_at_tightest(self) -> Bool { @tracks >= most_tracks(@craft, @box) }

// Only the craft's steering can make it so.
pub fn Sortie.is_wider_than_ordered(self) -> Bool {
  claim if result { @is_at_tightest() }

  @box.spacing is some(spacing) and not spans(@box, @tracks, spacing)
}

// How the craft's endurance is spent, in minutes.
pub data Timing { out: Int, searching: Int, home: Int, spare: Int }

pub fn Sortie.timing(self) -> Timing {
  claim result.out >= 0 and result.searching >= 0 and result.home >= 0 and result.spare >= 0
  claim result.out + result.searching + result.home + result.spare == @craft.endurance

  // The time that's shown as spare really is.
  spec needed = @route.limits.minutes_for(route.length(@route.waypoints))
  claim result.spare == @craft.endurance - needed

  // The trips out and home are shown to within a minute, so neither is passed off as searching.
  spec stops = @route.waypoints
  spec trip_home = route.distance(stops[stops.size - 2], stops[stops.size - 1])
  claim result.out == @route.limits.minutes_for(route.distance(stops[0], stops[1]))
  claim 0 <= @route.limits.minutes_for(trip_home) - result.home <= 1

  (limits, waypoints) = (@route.limits, @route.waypoints[..])
  arrives = limits.minutes_for(route.length(waypoints[..2]))
  leaves = limits.minutes_for(route.length(waypoints[..waypoints.size - 1]))
  returns = @route.minutes()
  Timing {
    out: arrives,
    searching: leaves - arrives,
    home: returns - leaves,
    spare: @craft.endurance - returns,
  }
}
