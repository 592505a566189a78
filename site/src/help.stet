import icons
import widgets/dialog
import widgets/shortcuts
import ./icon_button { IconButton }
import ./keys
import ./rules/drift { raft_count }
import ./rules/exercise { hours_between_searches, most_searches }

pub view Help(on.close) {
  <dialog.Dialog class="help" aria-label="How a search is planned" on.close={on.close()}>
    <header>
      <h2>"How a search is planned"</h2>
      <IconButton icon={icons.x} label="Close" on.click={on.close()}/>
    </header>
    <Lesson/>
    <details>
      <summary>"Keyboard"</summary>
      <div class="columns">
        <div class="stack">
          <shortcuts.Sheet commands={keys.page_commands}/>
          <shortcuts.Sheet commands={keys.pans}/>
        </div>
        <shortcuts.Sheet commands={keys.nudges}/>
      </div>
    </details>
    <small class="muted">
      "Distances are in nautical miles (nm), and speeds in knots (kn). The coast, the craft and "
      "their figures are invented, so don't plan a real search with them."
    </small>
  </dialog.Dialog>
}

view Lesson() {
  <ol>
    <li>
      <b>"Read the cloud. "</b>
      "Each of its {raft_count.with_commas()} dots is a raft that started a little off the last "
      "position, and met the wind and current a little differently. One of them is the real one."
    </li>
    <li>
      <b>"Lay a box for each craft. "</b>
      "Drag it by its middle, resize it by a corner, and turn it by its knob. On Auto, the endurance "
      "that's left after the trips out and home is spent on as many tracks as will fit."
    </li>
    <li>
      <b>"Order a spacing, if you like. "</b>
      "Type from 0.2 to 10 miles under Spacing, and the craft runs the fewest tracks that are no "
      "farther apart than that, though no more than it can steer. The order stays with the box, so a "
      "wider box gets more tracks, and it's refused if the craft hasn't the endurance for them. Empty "
      "the field to go back to Auto, and see what a round figure costs."
    </li>
    <li>
      <b>"Count the passes. "</b>
      "The rafts drift on while the craft search. A craft passes a raft when it draws level with it "
      "on a track, within half a spacing to either side. Each pass has a chance of "
      "1 − e"<sup>"−sweep ÷ spacing"</sup>
      " of seeing it, and a second pass only helps when the first has missed. A bigger box passes "
      "more rafts, but on Auto its tracks are farther apart."
    </li>
    <li>
      <b>"Lead the drift. "</b>
      "Lay a box where the rafts will be when its craft gets there. Slide the timeline ahead to see "
      "where that is. The dots that the selected craft passes take its color. Its arrow marks the "
      "first track, and half a turn makes it work across from the other side. Working with the drift "
      "passes some rafts again and again, and working against it lets some slip between the tracks."
    </li>
    <li>
      <b>"Learn from finding nothing. "</b>
      "Launch the search to look for the real raft, or just mark it as empty. Each dot that was "
      "passed fades to the chance that it was missed, and the next search starts "
      "{hours_between_searches} hours after this one did. You have {most_searches} searches."
    </li>
  </ol>
}
