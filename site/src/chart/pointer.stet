// What a mouse or a finger does on the chart. It drags a box if it lands on one, and otherwise
// pans.
import browser
import extra/gestures

import ../desk
import ../rules/craft { Craft }
import ../rules/grip { Grip }
import ../rules/sea { Point }
import ../rules/search_box { SearchBox }
import ./camera
import ./handles

// `box` is as it was when it was picked up at `from`.
data Hold { craft: Craft, grip: Grip, box: SearchBox, from: Point }

var pointers = gestures.Pointers.new()
var hold: Hold? = none

pub fn press(event: PointerEvent) {
  if event.button != 0 { return }
  @pointers.press(event)

  // A second finger turns a drag into a pinch.
  cancel_drag()

  // A mouse makes a field hand over its entry first, but a finger doesn't, and picking up another
  // box would close the field's card.
  if event.touch or event.pen {
    document.active_element?.blur()
    await next_draw()
  }

  if @pointers.count() == 1 and handles.are_shown { pick_up(event) }
}

fn pick_up(event: PointerEvent) {
  from = camera.to_sea(event.x, event.y)
  reach_pixels = if event.touch { 22.0 } else { 12.0 }
  (craft, held) = handles.grip_at(from, reach_pixels / camera.place.scale) else return
  @hold = Hold { craft, grip: held, box: desk.current.plan[craft], from }
  desk.try_box(craft, desk.current.plan[craft])
}

pub fn move(event: PointerEvent) {
  motion = @pointers.move(event) else return
  held = @hold else return camera.follow(motion)

  // Something else, such as Escape, may have ended the drag while the pointer stayed down.
  if not desk.is_trying { return }
  to = camera.to_sea(event.x, event.y)
  desk.try_box(held.craft, grip.dragged(held.box, held.grip, held.from, to))
}

pub fn lift(event: PointerEvent) {
  is_tap = @pointers.lift(event)
  if @hold.take() is not none { desk.keep_trial() } else if is_tap { desk.select(none) }
}

pub fn cancel(event: PointerEvent) {
  @pointers.cancel(event)
  cancel_drag()
}

fn cancel_drag() {
  if @hold.take() is not none { desk.drop_trial() }
}
