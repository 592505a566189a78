// Makes a press just after typing do what it would after Enter.
//
// Left alone, a field hands over its entry as a button goes down. If that moves the button, it's
// let go over something else, and the press is lost. So the field keeps the focus until the click.
import browser

pub fn take_before_presses() {
  document.on_mousedown(
    event => if pressed_while_typing(event) is not none { event.prevent_default() },
    capture: true,
  )
  document.on_click(
    event => pressed_while_typing(event)?.focus(focus_visible: false, prevent_scroll: true),
    capture: true,
  )

  // The listeners last only as long as this call's task.
  await until false
}

fn pressed_while_typing(event: Event) -> HTMLButtonElement? {
  if not (try document.active_element).matches("input:not([type=range])") { return none }
  (try event.target_element).closest("button")
}
