// A slider that tells a finger's slide from a swipe that scrolls.

// A finger that has landed on a slider, and may yet scroll. `aimed_at` is the value that the
// browser set as it landed.
data Landing { x: F64, y: F64, aimed_at: Int? = none, is_moving_along: Bool = false }

// It reports each value as it slides, and a finger changes nothing until it slides along or lifts.
// A release or a cancel may come more than once, or with no slide before it.
pub view Slider(
  label: Str,
  at: Int,
  low: Int,
  high: Int,
  on.slide: Int,
  on.release,
  on.cancel,
  children: view(),
) {
  var landing: Landing? = none

  // The browser goes on working a slider after a touch is canceled, so it's replaced by a new one.
  var cancels = 0

  fn press(event: PointerEvent) {
    @landing = if event.touch or event.pen {
      Landing { x: event.client_x, y: event.client_y }
    } else {
      none
    }
  }

  fn move(event: PointerEvent) {
    if edit @landing is some(finger) {
      finger.is_moving_along = (event.client_x - finger.x).abs() > (event.client_y - finger.y).abs()
    }
  }

  fn slide(to: Int) {
    if edit @landing is some(finger) and not finger.is_moving_along {
      finger.aimed_at = to
      return
    }

    @landing = none
    on.slide(to)
  }

  fn release() {
    if @landing.take()?.aimed_at is some(tapped) { on.slide(tapped) }
    on.release()
  }

  fn cancel() {
    @landing = none
    @cancels += 1
    on.cancel()
  }

  <label class="slider">
    <span>{label} <b>children()</b></span>
    <input
      key={@cancels}
      type="range"
      aria-label={label}
      min={low}
      max={high}
      value={at}
      on.pointerdown={press(event)}
      on.pointermove={move(event)}
      on.input={slide(value)}
      on.change={release()}
      on.pointerup={release()}
      on.pointercancel={cancel()}
    />
  </label>
}
