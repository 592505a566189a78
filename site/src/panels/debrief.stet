// How the exercise ended.
import ../controls/late_press { GuardedButton }
import ../desk
import ../words

pub view Debrief() {
  live chance = desk.log.last()?.chance_so_far else 0

  <div class="debrief stack" role="status">
    <h2>
      if desk.current.stage is :found(finder) {
        "The {finder.name} found the raft"
      } else {
        "The search is called off"
      }
    </h2>
    if desk.minutes_to_find is some(minutes) {
      <p class="sighted">
        "It was sighted {words.duration(minutes.to_int_clamped())} after the launch."
      </p>
    }
    <p>
      "In {desk.log.size.with_noun("search", "searches")}, you gave the crew a "
      <b>{words.percent(@chance)}</b>
      " chance of being found. The rest was luck."
    </p>
  </div>
  <div class="again">
    <GuardedButton on.press={desk.begin(desk.scenario)}>"Try this scenario again"</GuardedButton>
    <GuardedButton class="primary" on.press={desk.begin(desk.scenario.next_case())}>
      "Hide a new raft"
    </GuardedButton>
  </div>
}
