// Boxes that the page offers to the trainee.
import vectors { vec2 }
import ./cloud { Spot }
import ./craft { Craft }
import ./sea { Point }
import ./search_box { SearchBox }

fn center_of_weight(spots: [Spot]) -> Point {
  var moment = vec2(0.0, 0.0)
  for spot in spots { moment += spot.position * F64(spot.weight) }
  moment * (1.0 / F64(cloud.total_weight(spots)))
}

// A plain square for the trainee to improve on. It's on the craft's own side of the cloud, so that
// new boxes don't hide each other, and a boat's is kept off the shoals.
pub fn first_box(craft: Craft, spots: [Spot]) -> SearchBox {
  middle = center_of_weight(spots)
  var center = middle + (craft.base() - middle).normalize_or_zero() * 5.0
  if craft.is_boat() { center.y = min(center.y, sea.shoal_line(center.x) - 8.0) }
  SearchBox(center, 8.0, 8.0, 0)
}
