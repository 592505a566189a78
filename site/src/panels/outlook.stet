// The whole plan's chance, and the buttons that carry it out.
import ../desk
import ../mission
import ../rules/cloud
import ../words

pub view Outlook() {
  live sum_alone = desk.sweeps.sum(sweep => cloud.chance_of_success(desk.spots, [sweep]))
  live lost_tenths = (@sum_alone - desk.chance) / 10

  <div class="outlook">
    <div>
      <b>"Chance this search finds it"</b>
      <small>
        if desk.sweeps.is_empty() {
          "No craft is searching yet."
        } else if @lost_tenths > 0 {
          "Overlaps cost {@lost_tenths / 10}.{@lost_tenths % 10} points."
        } else {
          "Nothing is lost to overlaps."
        }
      </small>
    </div>
    <strong id="chance">{words.percent(desk.chance)}</strong>
  </div>
  <Actions/>
}

view Actions() {
  <div class="actions">
    if mission.is_under_way {
      <button on.click={mission.hurry()}>"Skip to the result"</button>
    } else {
      <button
        data-tip="Suppose that nothing is seen, and reweight the cloud"
        disabled={desk.sweeps.is_empty()}
        on.click={desk.mark_empty()}
      >
        "Mark as empty"
      </button>
    }
    <button
      class="primary"
      disabled={desk.sweeps.is_empty() or mission.is_under_way}
      on.click={mission.launch()}
    >
      if mission.minutes is some(minutes) {
        "Out for {words.duration(minutes.to_int_clamped())}"
      } else {
        "Launch search"
      }
    </button>
  </div>
}
