import icons { Icon }
import ../board
import ../rules/wind { Compass, Wind, max_speed }

pub view WindControl() {
  live wind = board.base.wind

  <div class="wind" role="group" aria-label="Wind">
    <Icon name={icons.wind}/>
    "Wind"
    <input
      type="range"
      aria-label="Wind speed"
      min="0"
      max={max_speed}
      value={@wind.speed}
      on.input={board.set_wind(Wind { ..@wind, speed: value })}
    />
    <strong class="speed">"{@wind.speed} km/h"</strong>
    "from"
    <select
      aria-label="Wind from"
      value={@wind.from}
      on.change={board.set_wind(Wind { ..@wind, from: value })}
    >
      for point in Compass.all { <option value={point.name}>{point.label}</option> }
    </select>
  </div>
}
