// The handles of the selected box, and the badge on each box. They keep their size at any zoom.
import icons { Icon }
import ../clock
import ../craft_badge { Badge }
import ../desk
import ../mission
import ../rules/craft { Craft }
import ../rules/grip { Grip }
import ../rules/plan { Plan }
import ../rules/sea { Point }
import ../rules/search_box { SearchBox }
import ./camera
import ./paths

const knob_gap_pixels = 30.0

pub live are_shown = clock.shows_plan and not desk.is_over and not mission.is_under_way

fn knob_of(box: SearchBox) -> Point {
  box.point_at(box.length / 2.0 + knob_gap_pixels / camera.place.scale, 0.0)
}

// A badge is 24 pixels across.
const badge_gap_pixels = 27.0

// Each badge is in the middle of its box, unless an earlier craft's is in the way.
live badges = place_badges(desk.current.plan)

fn place_badges(boxes: Plan) -> Map<Craft, Point> {
  gap = badge_gap_pixels / camera.place.scale
  var placed = Map<Craft, Point>()
  for craft in Craft.all {
    center = (boxes.get(craft) else continue).center()
    var place = center, tries = 0

    // One that's moved aside keeps clear of the knobs too, whichever box is selected.
    while is_crowded(place, placed.values(), gap)
        or (tries > 0 and is_crowded(place, boxes.values().map(box => knob_of(box)), gap)) {
      place = center + sea.toward(F64(90 + 60 * tries)) * gap * F64(1 + tries / 6)
      tries += 1
    }

    placed[craft] = place
  }

  placed
}

// Badges that are a whole gap apart aren't crowded, even after rounding.
fn is_crowded(place: Point, others: [Point], gap: F64) -> Bool {
  others.any(other => (other - place).length() < 0.95 * gap)
}

data Handle { craft: Craft, grip: Grip, position: Point }

// The selected box's knob and corners, and every box's badge.
fn all_handles() -> List<Handle> {
  var found = List<Handle>()
  for craft, box in desk.current.plan {
    found.push(Handle { craft, grip: :body, position: @badges[craft] })
    if desk.selected != craft { continue }
    found.push(Handle { craft, grip: :knob, position: knob_of(box) })
    for i, corner in box.corners() {
      found.push(Handle { craft, grip: :corner(i), position: corner })
    }
  }

  found
}

// What a press at this point takes hold of: the nearest handle within `reach` miles, or else the
// selected box, or else the smallest, so that none can be buried.
pub fn grip_at(point: Point, reach: F64) -> (Craft, Grip)? {
  near = all_handles().filter(handle => (handle.position - point).length() <= reach)
  nearest =
    near.min_by(handle => ((handle.position - point).length(), desk.selected != handle.craft))
  if nearest is some(handle) { return (handle.craft, handle.grip) }

  boxes = desk.current.plan
  under = boxes.keys().filter(craft => boxes[craft].footprint().covers(point))
  (try under.min_by(craft => (desk.selected != craft, boxes[craft].area())), :body)
}

pub view Handles() {
  for craft, box in desk.current.plan key craft {
    <g class="handles {craft.name}">
      <g class="tag" transform={paths.translate(camera.to_screen(@badges[craft]))}>
        <Badge craft={craft}/>
      </g>
      if desk.selected == craft { <Grips box={box}/> }
    </g>
  }
}

view Grips(box: SearchBox) {
  knob = camera.to_screen(knob_of(box))

  <path
    class="stalk"
    d={paths.line([camera.to_screen(box.point_at(box.length / 2.0, 0.0)), knob])}
  />
  <g class="knob" transform={paths.translate(knob)}>
    <circle r="10"/>
    <g transform="translate(-6 -6)"><Icon name={icons.rotate_cw} width="12" height="12"/></g>
  </g>
  for i, corner in box.corners() key i {
    <circle class="corner" r="5.5" transform={paths.translate(camera.to_screen(corner))}/>
  }
}
