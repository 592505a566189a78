// Makes a press just after typing do what it would after Enter.
//
// A field hands over its entry as a button goes down. That may move the button, and the browser
// drops a press that's let go over something else. So such a press is passed on to its button.
import browser

// `place` is where the button was as it went down.
data Press { button: HTMLButtonElement, place: DOMRect }

var press: Press? = none

pub fn follow_presses() {
  document.on_mousedown(event => @press = press_at(event), capture: true)
  document.on_mouseup(event => pass_on_if_moved(event), capture: true)

  // The listeners last only as long as this call's task.
  await until false
}

fn button_at(event: MouseEvent) -> HTMLButtonElement? {
  (try event.target_element).closest("button")
}

fn press_at(event: MouseEvent) -> Press? {
  if event.button != 0 { return none }
  button = try button_at(event)
  Press { button, place: button.get_bounding_client_rect() }
}

fn pass_on_if_moved(event: MouseEvent) {
  Press { button, place } = @press.take() else return
  has_stayed = place.left.floor() <= event.client_x <= place.right
    and place.top.floor() <= event.client_y <= place.bottom
  if has_stayed and button.is_connected and not button.contains(event.target_element) {
    click(button)
  }
}

action click(button: HTMLButtonElement) {
  queue if running

  await button.click()
}
