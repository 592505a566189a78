// Each craft's icon, and the round badge that stands for it on the chart.
import icons { Drawing, Icon }
import ./rules/craft { Craft }

pub table icon_of(craft: Craft) -> Drawing {
  :helicopter => icons.helicopter
  :plane      => icons.plane
  :cutter     => icons.ship
  :lifeboat   => icons.life_buoy
}

pub view Badge(craft: Craft) {
  <g class="craft-badge">
    <circle r="12"/>
    <g transform="translate(-8 -8)"><Icon name={icon_of(craft)} width="16" height="16"/></g>
  </g>
}
