// The key to the chart: the weather, and what the cloud's shading means.
import icons { Icon }
import ../clock
import ../desk
import ../words
import ./cloud_layer { shaded_percents }

pub view Legend() {
  live scenario = desk.scenario
  live wind_from = @scenario.wind_from_after(clock.shown_hours).round().to_int_clamped()

  <ul class="legend">
    <li>
      <Arrow toward={(@wind_from + 180).floor_mod(360)}/>
      "Wind {@scenario.wind_knots} kn from {words.bearing(@wind_from)}"
    </li>
    <li>
      <Arrow toward={@scenario.current_toward}/>
      "Current {@scenario.current_knots().to_fixed(1)} kn to {words.bearing(@scenario.current_toward)}"
    </li>
    <li class="shades">
      "Likeliest"
      for percent in shaded_percents {
        <i class="holds-{percent}"></i>
        " {percent}%"
      }
    </li>
  </ul>
}

view Arrow(toward: Int) {
  <Icon name={icons.arrow_up} width="15" height="15" style.rotate="{toward}deg"/>
}
