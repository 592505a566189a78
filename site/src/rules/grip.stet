// How a box answers to being dragged.
import ./sea { Point }
import ./search_box { SearchBox, longest_side, shortest_side }

pub type Corner = Int where 0 <= it < 4

// The body moves a box, a corner resizes it, and the knob that's ahead of it turns it.
pub type Grip = body | corner(Corner) | knob

// The box once its grip has been dragged from one point to another.
pub fn dragged(box: SearchBox, grip: Grip, from: Point, to: Point) -> SearchBox {
  claim result.spacing == box.spacing

  match grip {
    :body => box.moved_by(to - from)
    :corner(corner) => stretched(box, corner, to - from)
    :knob => box.turned_by(sea.bearing_of(to - box.center()) - sea.bearing_of(from - box.center()))
  }
}

// The opposite corner stays where it is, even once a side has reached its limit.
fn stretched(box: SearchBox, corner: Corner, offset: Point) -> SearchBox {
  anchor = box.corners()[(corner + 2) % 4]
  diagonal = box.corners()[corner] + offset - anchor
  forward = sea.toward(F64(box.heading))
  starboard = sea.to_starboard(forward)
  (ahead, across) = (limited(diagonal.dot(forward)), limited(diagonal.dot(starboard)))
  center = anchor + (forward * ahead + starboard * across) * 0.5
  box.reshaped(center, ahead.abs(), across.abs(), box.heading)
}

fn limited(side: F64) -> F64 { side.abs().clamp(shortest_side, longest_side).copysign(side) }
