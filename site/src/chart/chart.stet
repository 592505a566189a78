// The chart: its layers from the bottom up, and the controls that lie over them.
import browser
import icons
import extra/gestures
import ../clock
import ../desk
import ../icon_button { IconButton }
import ../keys
import ./backdrop
import ./box_layer
import ./camera
import ./cloud_layer
import ./handles { Handles }
import ./hint { Hint }
import ./legend { Legend }
import ./mission_layer
import ./pointer
import ./timeline { Timeline }

fn watch_size(element: HTMLElement) {
  ResizeObserver(_ => camera.resize(F64(element.client_width), F64(element.client_height)))
    .observe(element)
}

pub view Chart() {
  <section class="chart" aria-label="Chart" on.mount={watch_size(element)}>
    <svg
      id="chart"
      role="group"
      aria-label="The cloud of places where the raft might be"
      tabindex="0"
      on.keydown={
        keys.nudge_box(event)
        keys.pan_chart(event)
      }
      on.pointerdown={await pointer.press(event)}
      on.pointermove={pointer.move(event)}
      on.pointerup={pointer.lift(event)}
      on.pointercancel={pointer.cancel(event)}
      on.wheel.prevent={camera.follow(gestures.wheel(event, always_zooms: true))}
    >
      <g id="sea" transform={camera.transform}>
        <backdrop.Coast><cloud_layer.Shading/></backdrop.Coast>
      </g>
      <backdrop.Grid/>
      <g transform={camera.transform}>
        <cloud_layer.Dots/>
        <box_layer.Searched/>
        if clock.shows_plan { <box_layer.Boxes/> }
      </g>
      <backdrop.Bases/>
      <cloud_layer.LastPosition/>
      if clock.shows_plan { <box_layer.Starts/> }
      if clock.shown_minutes_out > 0.0 {
        <mission_layer.UnderWay minutes={clock.shown_minutes_out}/>
      }
      if handles.are_shown { <Handles/> }
      if desk.is_over { <mission_layer.RealRaft/> }
    </svg>
    <Hint/>
    <div class="controls">
      <ZoomButtons/>
      <Legend/>
      <Timeline/>
    </div>
  </section>
}

view ZoomButtons() {
  <div class="zoom">
    <IconButton icon={icons.plus} label="Zoom in" on.click={camera.zoom(1.5)}/>
    <IconButton icon={icons.minus} label="Zoom out" on.click={camera.zoom(1.0 / 1.5)}/>
    <IconButton icon={icons.focus} label="Zoom to the cloud" on.click={camera.show(:cloud)}/>
    <IconButton icon={icons.map} label="Show the bases too" on.click={camera.show(:everything)}/>
  </div>
}
