// The column beside the chart.
import ../rules/craft { Craft }
import ./craft_card { CraftCard }
import ./outlook { Outlook }

pub view Sidebar() {
  <aside>
    <div class="pane"><Fleet/></div>
    <footer><Outlook/></footer>
  </aside>
}

view Fleet() {
  <ul class="fleet">
    for craft in Craft.all { <CraftCard craft={craft}/> }
  </ul>
}
