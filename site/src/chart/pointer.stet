// What a mouse or a finger does on the chart.
import extra/gestures
import ./camera

var pointers = gestures.Pointers.new()

pub fn press(event: PointerEvent) {
  if event.button == 0 { @pointers.press(event) }
}

pub fn move(event: PointerEvent) {
  if @pointers.move(event) is some(motion) { camera.follow(motion) }
}

pub fn lift(event: PointerEvent) { @pointers.lift(event) }

pub fn cancel(event: PointerEvent) { @pointers.cancel(event) }
