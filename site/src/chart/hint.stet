// One line over the chart that says what to do next.
import ../desk
import ./handles

fn next_step(craft_sent: Int, searches_made: Int) -> Str? {
  match (craft_sent, searches_made) {
    (0, 0) => "Each dot is a place where the raft might be. Send a craft from the Plan tab."
    (1, 0) =>
      "Drag the box to where the cloud will be. Its corners resize it, and its knob turns it."
    (0, _) => "Searched dots have faded, and the cloud has drifted on. Plan the next search."
    else => none
  }
}

pub view Hint() {
  if handles.are_shown
      and next_step(desk.current.plan.size, desk.empty_searches.size) is some(step) {
    <p class="hint">{step}</p>
  }
}
