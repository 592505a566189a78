// README.md's model of a search, in plain floats. It takes the drift and the routes from the
// rules, and works out the ordered tracks, the hours, the geometry and the chances for itself.
import vectors { vec2 }
import ./craft { Craft }
import ./drift { Wake }
import ./plan { Plan }
import ./scenario { Scenario }
import ./sea { Point }
import ./search_box { SearchBox }
import ./sortie { Sortie }

// The fewest tracks that are no farther apart than was ordered, though no more than the craft can
// steer, or none on Auto. It's all in whole numbers.
pub fn tracks_ordered(craft: Craft, box: SearchBox) -> Int? {
  tenths = (box.width * 10.0).round().to_int_clamped()
  min((10 * tenths).ceil_div(try box.spacing), tenths * craft.most_per_mile / 10)
}

// Where a raft is so many minutes after the launch, given where it is at each whole hour.
pub fn raft_at(path: [Point], minutes: F64) -> Point {
  hour = (minutes / 60.0).floor().to_int_clamped(0, path.size - 2)
  path[hour].mix(path[hour + 1], minutes / 60.0 - F64(hour))
}

// The minutes after the launch at which a craft passes a raft. It tries every track, and finds
// where the two are level by halving.
pub fn minutes_of_passes(sortie: Sortie, path: [Point]) -> List<F64> {
  (box, stops) = (sortie.box, sortie.route.waypoints.map(stop => stop.point()))
  angle = F64(box.heading).to_radians()
  (forward, starboard) = (vec2(angle.sin(), angle.cos()), vec2(angle.cos(), -angle.sin()))
  spacing = box.width / F64(sortie.tracks)
  var found = List<F64>(), clock = 0.0
  for leg in 0..stops.size - 1 {
    (begins, run) = (clock, stops[leg + 1] - stops[leg])
    clock += 60.0 * run.length() / F64(sortie.craft.knots)
    if leg % 2 == 0 { continue }

    // The route is only good to a meter, so the track's place is taken from the box.
    direction = if run.dot(forward) > 0.0 { forward } else { -forward }
    across = (F64(leg / 2) + 0.5) * spacing - box.width / 2.0
    start = vec2(box.east, box.north) + starboard * across - direction * (box.length / 2.0)
    if (raft_at(path, begins) - start).dot(direction) < 0.0 { continue }
    if (raft_at(path, clock) - start).dot(direction) > box.length { continue }
    var early = begins, late = clock
    for _ in 0..40 {
      now = (early + late) / 2.0
      is_ahead =
        (raft_at(path, now) - start).dot(direction) > box.length * (now - begins) / (clock - begins)
      if is_ahead { early = now } else { late = now }
    }

    if (raft_at(path, early) - start).dot(starboard).abs() <= spacing / 2.0 { found.push(early) }
  }

  found
}

// The chance that all of these searches would miss one raft.
pub fn chance_of_missing(wake: Wake, scenario: Scenario, searches: [Plan]) -> F64 {
  var missed = 1.0
  for index, search in searches {
    for craft, box in search {
      sortie = Sortie.plan(craft, box) catch _ { continue }
      tracks = tracks_ordered(craft, box) else sortie.tracks
      if box.width > 10.0 * F64(tracks) { continue }
      passes = minutes_of_passes(sortie, wake.hourly[scenario.hours_adrift + 6 * index..]).size
      missed *= (-craft.sweep_width(scenario) * F64(passes * tracks) / box.width).exp()
    }
  }

  missed
}
