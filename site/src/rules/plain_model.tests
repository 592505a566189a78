// README.md's model of a search, in plain floats. It takes the drift and the number of tracks from
// the rules, and works out the hours, the geometry and the chances for itself.
import ./drift { Wake }
import ./plan { Plan }
import ./scenario { Scenario }
import ./sea { Point }
import ./search_box { SearchBox }
import ./sortie { Sortie }

fn is_inside(box: SearchBox, raft: Point) -> Bool {
  (east, north, angle) = (raft.x - box.east, raft.y - box.north, F64(box.heading).to_radians())
  (east * angle.sin() + north * angle.cos()).abs() <= box.length / 2.0
    and (east * angle.cos() - north * angle.sin()).abs() <= box.width / 2.0
}

// The chance that all of these searches would miss one raft.
pub fn chance_of_missing(wake: Wake, scenario: Scenario, searches: [Plan]) -> F64 {
  var missed = 1.0
  for index, search in searches {
    for craft, box in search {
      if not is_inside(box, wake.hourly[scenario.hours_adrift + 6 * index]) { continue }
      sortie = Sortie.plan(craft, box) catch _ { continue }
      if box.width > 10.0 * F64(sortie.tracks) { continue }
      missed *= (-craft.sweep_width(scenario) * F64(sortie.tracks) / box.width).exp()
    }
  }

  missed
}
