// "Skip to the result" goes without warning, so a press that's meant for it may land on the button
// that takes its place.
import ../desk
import ../mission

live shows_skip = mission.is_under_way and not desk.is_over

// Whether a press that began now could be meant for Skip.
var is_too_soon = false

task allow_a_second {
  restart on @shows_skip

  if not @shows_skip {
    await next_draw()
    await sleep(1s)
  }

  @is_too_soon = @shows_skip
}

// A button that can take Skip's place, and ignores a press that was meant for Skip.
pub view GuardedButton(on.press, children: view(), ...button) {
  // A press acts when it's let go, but it was aimed when it began.
  var began_too_soon = false

  <button
    aria-disabled={@is_too_soon}
    on.pointerdown={@began_too_soon = @is_too_soon}
    on.keydown={if not event.repeat { @began_too_soon = @is_too_soon }}
    on.click={if not replace(edit @began_too_soon, false) and not @is_too_soon { on.press() }}
    ...
  >
    children()
  </button>
}
