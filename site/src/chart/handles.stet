// The handles of the selected box, and the label on each box. They keep their size at any zoom.
import icons { Icon }
import ../desk
import ../mission
import ../rules/craft { Craft }
import ../rules/grip { Grip }
import ../rules/sea { Point }
import ../rules/search_box { SearchBox }
import ./backdrop
import ./camera
import ./paths

const knob_gap_pixels = 30.0

pub live are_shown = desk.shows_present and not desk.is_over and not mission.is_under_way

fn knob_of(box: SearchBox) -> Point {
  box.point_at(box.length / 2.0 + knob_gap_pixels / camera.place.scale, 0.0)
}

// What a press at this point takes hold of. The selected box comes first, and then the smallest, so
// that none can be buried. `reach` is how far from a handle still counts, in miles.
pub fn grip_at(point: Point, reach: F64) -> (Craft, Grip)? {
  plan = desk.current.plan
  if desk.selected is some(craft) and plan.get(craft) is some(box) {
    if grip_on(box, point, reach) is some(grip) { return (craft, grip) }
  }

  under = plan.keys().filter(craft => plan[craft].footprint().covers(point))
  (try under.min_by(craft => plan[craft].area()), :body)
}

// The center competes with the corners, so that a box that's drawn very small can still be moved.
fn grip_on(box: SearchBox, point: Point, reach: F64) -> Grip? {
  var handles: List<(Grip, Point)> = [(:body, box.center()), (:knob, knob_of(box))]
  for corner in 0..4 { handles.push((:corner(corner), box.corners()[corner])) }
  (nearest, position) = try handles.min_by(handle => (handle.1 - point).length())
  if (position - point).length() <= reach { return nearest }
  if box.footprint().covers(point) { :body } else { none }
}

pub view Handles() {
  for craft, box in desk.current.plan key craft {
    <g class="handles {craft.name}">
      <g class="tag" transform={paths.translate(camera.to_screen(box.center()))}>
        <backdrop.Badge craft={craft}/>
      </g>
      if desk.selected == craft { <Grips box={box}/> }
    </g>
  }
}

view Grips(box: SearchBox) {
  knob = camera.to_screen(knob_of(box))

  <path
    class="stalk"
    d={paths.line([camera.to_screen(box.point_at(box.length / 2.0, 0.0)), knob])}
  />
  <g class="knob" transform={paths.translate(knob)}>
    <circle r="10"/>
    <g transform="translate(-6 -6)"><Icon name={icons.rotate_cw} width="12" height="12"/></g>
  </g>
  for i, corner in box.corners() key i {
    <circle class="corner" r="5.5" transform={paths.translate(camera.to_screen(corner))}/>
  }
}
