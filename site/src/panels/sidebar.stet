// The column beside the chart.
import widgets/tabs
import ../desk
import ../mission
import ../rules/craft { Craft }
import ./briefing { Briefing, Story }
import ./craft_card { CraftCard }
import ./debrief { Debrief }
import ./outlook { Outlook }
import ./search_log { SearchLog }

table Pane | label: Str {
  scenario | "Scenario"
  plan     | "Plan"
  log      | "Log"
}

pub view Sidebar() {
  var pane = Pane.plan

  <aside>
    <tabs.Tabs
      id="panes"
      class="tabs"
      aria-label="Panes"
      items={Pane.all}
      selected={@pane}
      on.select={@pane = value}
    >
      view label(tab) { {tab.label} }
    </tabs.Tabs>
    <tabs.Panel id="panes" class="pane">
      <fieldset disabled={mission.is_under_way}>
        <Story/>
        match @pane {
          :scenario => <Briefing/>
          :plan => if desk.is_over { <SearchLog/> } else { <Fleet/> }
          :log => <SearchLog/>
        }
      </fieldset>
    </tabs.Panel>
    <footer tabindex="-1">
      if desk.is_over { <Debrief/> } else { <Outlook/> }
    </footer>
  </aside>
}

view Fleet() {
  <ul class="fleet">
    for craft in Craft.all { <CraftCard craft={craft}/> }
  </ul>
}
