// The search boxes, with the route that each craft would take.
import ../desk
import ../rules/craft { Craft }
import ../rules/plan
import ../rules/search_box { SearchBox }
import ../rules/sortie { Sortie }
import ./paths

pub view Boxes() {
  for craft in Craft.all {
    if desk.current.plan.get(craft) is some(box) { <PlannedBox craft={craft} box={box}/> }
  }
}

// The outlines of the searches that found nothing.
pub view Searched() {
  for i, search in desk.empty_searches[..desk.shown_searches] key i {
    for sortie in plan.sorties(search) key sortie.craft {
      <path class="searched" d={paths.polygon(sortie.box.corners())}/>
    }
  }
}

view PlannedBox(craft: Craft, box: SearchBox) {
  live sortie = plan.sortie_for(craft, box)

  <g
    class="box {craft.name}"
    class.selected={desk.selected == craft}
    class.refused={@sortie is none}
  >
    <path class="outline" d={paths.polygon(box.corners())}/>
    if @sortie is some(sortie) { <Tracks sortie={sortie}/> }
  </g>
}

view Tracks(sortie: Sortie) {
  ends = sortie.route.pattern().map(end => end.point())

  <path class="transit" d={paths.line([ends[0], sortie.craft.base(), ends[ends.size - 1]])}/>
  <path class="tracks" d={paths.line(ends)}/>
}
