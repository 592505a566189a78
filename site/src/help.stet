import icons
import widgets/dialog
import widgets/shortcuts
import ./icon_button { IconButton }
import ./keys
import ./rules/drift { raft_count }
import ./rules/exercise { hours_between_searches, most_searches }

pub view Help(on.close) {
  <dialog.Dialog class="help" aria-label="How a search is planned" on.close={on.close()}>
    <header>
      <h2>"How a search is planned"</h2>
      <IconButton icon={icons.x} label="Close" on.click={on.close()}/>
    </header>
    <Lesson/>
    <details>
      <summary>"Keyboard"</summary>
      <div class="columns">
        <div class="stack">
          <shortcuts.Sheet commands={keys.orders}/>
          <shortcuts.Sheet commands={keys.pans}/>
        </div>
        <shortcuts.Sheet commands={keys.nudges}/>
      </div>
    </details>
    <small class="muted">
      "Distances are in nautical miles (nm), and speeds in knots (kn). The coast, the craft and "
      "their figures are invented, so don't plan a real search with them."
    </small>
  </dialog.Dialog>
}

view Lesson() {
  <ol>
    <li>
      <b>"Read the cloud. "</b>
      "Each of its {raft_count.with_commas()} dots is a raft that started a little off the last "
      "position, and met the wind and current a little differently. One of them is the real one."
    </li>
    <li>
      <b>"Lay a box for each craft. "</b>
      "Drag it by its middle, resize it by a corner, and turn it by its knob. The endurance that's "
      "left after the trips out and home is spent on as many tracks as will fit."
    </li>
    <li>
      <b>"Trade area for detection. "</b>
      "A bigger box is likelier to hold the raft, but its tracks are farther apart. The chance of "
      "seeing a raft that's there is 1 − e"<sup>"−sweep ÷ spacing"</sup>
      ". Where boxes overlap, a second craft only helps when the first has missed."
    </li>
    <li>
      <b>"Learn from finding nothing. "</b>
      "Launch the search to look for the real raft, or just mark it as empty. Each dot in an empty "
      "box fades to the chance that it was missed, and the cloud drifts on for "
      "{hours_between_searches} hours. You have {most_searches} searches."
    </li>
  </ol>
}
