// The whole plan's chance, and the buttons that carry it out.
import ../clock
import ../controls/late_press { GuardedButton }
import ../desk
import ../mission
import ../words

pub view Outlook() {
  <div class="outlook">
    <div>
      <b>"Chance this search finds it"</b>
      <small>
        if desk.sweeps.is_empty() {
          "No craft is searching yet."
        } else {
          "The tracks pass "
          <span id="covered">{words.percent(desk.prospect.passed)}</span>
          " of the cloud."
        }
      </small>
    </div>
    <strong id="chance">{words.percent(desk.prospect.success)}</strong>
  </div>
  <Actions/>
}

view Actions() {
  <div class="actions">
    if mission.is_under_way {
      <button on.click={mission.hurry()}>"Skip to the result"</button>
    } else {
      <GuardedButton
        data-tip="Suppose that nothing is seen, and reweight the cloud"
        disabled={desk.sweeps.is_empty()}
        on.press={desk.mark_empty()}
      >
        "Mark as empty"
      </GuardedButton>
    }
    <button
      class="primary"
      disabled={desk.sweeps.is_empty() or mission.is_under_way}
      on.click={mission.launch()}
    >
      if clock.launch_minutes is some(minutes) {
        "Out for {words.duration(minutes.to_int_clamped())}"
      } else {
        "Launch search"
      }
    </button>
  </div>
}
