// One craft's place in the plan: whether it's sent, its box, and what that's worth.
import icons { Icon }
import widgets/toasts
import ../controls/entry { refuse }
import ../craft_badge { icon_of }
import ../desk
import ../icon_button { IconButton }
import ../keys
import ../rules/advice
import ../rules/cloud
import ../rules/craft { Craft }
import ../rules/plan
import ../rules/sea { Bearing, bearing_refusal }
import ../rules/search_box {
  SearchBox, Side, in_miles, nearest_spacing, side_refusal, spacing_refusal,
}
import ../rules/sortie { Refusal, Sortie, widest_spacing }
import ../words
import ./figures { Figures }

type Status = at_base | sent(Sortie) | refused(Refusal)

fn status_of(craft: Craft, assigned: SearchBox?) -> Status {
  box = assigned else return :at_base
  :sent(Sortie.plan(craft, box) catch refusal { return :refused(refusal) })
}

table explain(refusal: Refusal) -> Text {
  :out_of_reach                 => "It can't run even one track there and get home. Move the box nearer its base."
  :over_shoals                  => "It would run aground. Keep a boat's box south of the shoals."
  :too_sparse                   => "Its tracks would be more than {widest_spacing} miles apart. "
    + "Make the box smaller, or move it nearer its base."
  :too_tight(ordered, time_for) =>
    "That order takes {ordered} tracks, and it has time for only {time_for}. "
      + "Order a wider spacing, make the box smaller, or move it nearer its base."
}

fn suggest(craft: Craft) {
  if advice.suggest(craft, desk.current.plan, desk.scenario, desk.spots) is some(box) {
    desk.set_box(craft, box)
  } else {
    toasts.show("No useful box was found within the {craft.name}'s reach.")
  }
}

pub view CraftCard(craft: Craft) {
  live box: SearchBox? = desk.current.plan.get(craft)
  live status = status_of(craft, @box)
  live is_open = desk.selected == craft and @box is not none

  task stay_in_view {
    run while @is_open

    await next_draw()
    Window.scroll_into_view("craft-{craft.name}")
  }

  <li
    id="craft-{craft.name}"
    class="craft {craft.name}"
    class.open={@is_open}
    tabindex="-1"
    on.keydown={keys.nudge_box(event)}
  >
    <header>
      <button
        class="plain name"
        aria-label={craft.label}
        aria-expanded={@is_open}
        on.click={if @is_open { desk.select(none) } else { desk.send(craft) }}
      >
        <Icon name={icon_of(craft)}/>
        <b>{craft.label}</b>
        <small>"{craft.knots} kn for {words.duration(craft.endurance)}"</small>
      </button>
      <Standing craft={craft} status={@status}/>
    </header>
    if @status is :refused(refusal) { <p class="danger" role="alert">{explain(refusal)}</p> }
    if @is_open and @box is some(box) {
      <BoxFields craft={craft} box={box}/>
      if @status is :sent(sortie) { <Figures sortie={sortie}/> }
    }
  </li>
}

view Standing(craft: Craft, status: Status) {
  if status is :sent(sortie) {
    <strong class="alone">
      {words.percent(cloud.chance_of_success(desk.spots, [plan.sweep(sortie, desk.scenario)]))}
    </strong>
  }
  if status is :at_base {
    <button class="small" aria-label="Send the {craft.name}" on.click={desk.send(craft)}>
      "Send"
    </button>
  } else {
    <IconButton icon={icons.x} label="Recall the {craft.name}" on.click={desk.recall(craft)}/>
  }
}

view BoxFields(craft: Craft, box: SearchBox) {
  fn reshape(length: F64, width: F64, heading: Int) {
    if Side.of(length) is none { return refuse("Length (nm)", side_refusal) }
    if Side.of(width) is none { return refuse("Width (nm)", side_refusal) }
    if Bearing.of(heading) is none { return refuse("Heading (°)", bearing_refusal) }
    desk.set_box(craft, box.reshaped(box.center(), length, width, heading))
  }

  fn order_spacing(typed: F64?) {
    miles = typed else return desk.set_box(craft, box.with_spacing(none))
    spacing = nearest_spacing(miles) else return refuse("Spacing (nm)", spacing_refusal)
    desk.set_box(craft, box.with_spacing(spacing))
  }

  <div class="fields">
    <label>
      "Length (nm)"
      <input
        inputmode="decimal"
        value={F64(box.length)}
        on.change={reshape(value, box.width, box.heading)}
      />
    </label>
    <label>
      "Width (nm)"
      <input
        inputmode="decimal"
        value={F64(box.width)}
        on.change={reshape(box.length, value, box.heading)}
      />
    </label>
    <label>
      "Heading (°)"
      <input
        inputmode="numeric"
        value={Int(box.heading)}
        on.change={reshape(box.length, box.width, value)}
      />
    </label>
    <label>
      "Spacing (nm)"
      <input
        inputmode="decimal"
        placeholder="Auto"
        value={box.spacing.map(spacing => in_miles(spacing))}
        on.change={order_spacing(value)}
      />
    </label>
    <button
      aria-label="Suggest a box"
      data-tip="Find a good box that fits in with the others"
      on.click={suggest(craft)}
    >
      <Icon name={icons.wand_sparkles}/>"Suggest"
    </button>
  </div>
}
