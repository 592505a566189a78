// The craft where they are or would be in their search, and the real raft once the exercise is
// over.
import ../clock
import ../craft_badge { Badge }
import ../desk
import ../rules/plan
import ./camera
import ./handles
import ./paths

pub view UnderWay(minutes: F64) {
  live sorties = plan.sorties(desk.current.plan)

  for sortie in @sorties key sortie.craft {
    trail = sortie.route.traveled(minutes).map(point => camera.to_screen(point))
    <g class="under-way {sortie.craft.name}">
      <path class="trail" class.foreseen={handles.are_shown} d={paths.line(trail)}/>
      <g transform={paths.translate(trail[trail.size - 1])}>
        <Badge craft={sortie.craft}/>
      </g>
    </g>
  }
}

pub view RealRaft() {
  live wake = List.filled_by(clock.resting_hours.ceil().to_int_clamped() + 1, hour => {
    camera.to_screen(desk.real_wake.at(min(F64(hour), clock.shown_hours)))
  })

  <path class="wake" d={paths.line(@wake)}/>
  <g class="raft" transform={paths.translate(@wake[@wake.size - 1])}>
    <circle class="ripple" r="10"/>
    <circle class="hull" r="7"/>
    <text y="-17">"The raft"</text>
  </g>
}
