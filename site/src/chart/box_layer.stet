// The search boxes, with the route that each craft would take.
import ../clock
import ../desk
import ../rules/craft { Craft }
import ../rules/plan
import ../rules/sea
import ../rules/search_box { SearchBox }
import ../rules/sortie { Sortie }
import ./camera
import ./paths

pub view Boxes() {
  for craft in Craft.all {
    if desk.current.plan.get(craft) is some(box) { <PlannedBox craft={craft} box={box}/> }
  }
}

// The outlines of the searches that found nothing, each on a dark line to stand out from the cloud.
pub view Searched() {
  for i, search in desk.empty_searches[..clock.shown_searches] key i {
    for sortie in plan.sorties(search) key sortie.craft {
      outline = paths.polygon(sortie.box.corners())
      <path class="casing" d={outline}/>
      <path class="searched" d={outline}/>
    }
  }
}

view PlannedBox(craft: Craft, box: SearchBox) {
  live sortie = plan.sortie_for(craft, box)

  <g
    class="box {craft.name}"
    class.selected={desk.selected == craft}
    class.refused={@sortie is none}
  >
    <path class="outline" d={paths.polygon(box.corners())}/>
    if @sortie is some(sortie) { <Tracks sortie={sortie}/> }
  </g>
}

view Tracks(sortie: Sortie) {
  ends = sortie.route.pattern().map(end => end.point())

  <path class="transit" d={paths.line([ends[0], sortie.craft.base(), ends[ends.size - 1]])}/>
  <path class="tracks" d={paths.line(ends)}/>
}

// Where each route's first track starts, with an arrow the way that it runs. These keep their size
// at any zoom.
pub view Starts() {
  for sortie in plan.sorties(desk.current.plan) key sortie.craft {
    (from, to) = (sortie.route.pattern()[0].point(), sortie.route.pattern()[1].point())
    <g class="start {sortie.craft.name}" transform={paths.translate(camera.to_screen(from))}>
      <path d="M-1.5 0V-15H-6L0-26L6-15H1.5V0Z" transform="rotate({sea.bearing_of(to - from)})"/>
      <circle r="4"/>
    </g>
  }
}
