// The whole plan's chance, and the buttons that carry it out.
import ../desk
import ../rules/cloud
import ../words

pub view Outlook() {
  live sum_alone = desk.sweeps.sum(sweep => cloud.chance_of_success(desk.spots, [sweep]))
  live lost_tenths = (@sum_alone - desk.chance) / 10

  <div class="outlook">
    <div>
      <b>"Chance this search finds it"</b>
      <small>
        if desk.sweeps.is_empty() {
          "No craft is searching yet."
        } else if @lost_tenths > 0 {
          "Overlaps cost {@lost_tenths / 10}.{@lost_tenths % 10} points."
        } else {
          "Nothing is lost to overlaps."
        }
      </small>
    </div>
    <strong id="chance">{words.percent(desk.chance)}</strong>
  </div>
  <div class="actions">
    <button
      data-tip="Suppose that nothing is seen, and reweight the cloud"
      disabled={desk.sweeps.is_empty()}
      on.click={desk.mark_empty()}
    >
      "Mark as empty"
    </button>
  </div>
}
