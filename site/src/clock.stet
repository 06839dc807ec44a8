// The time of day, the buttons that pause it or hurry it along, and the next storm.
import icons { Icon }
import ./game
import ./rules/readings { read_clock }

pub view ClockBar() {
  <div class="outlook">
    <Time/>
    <Forecast/>
  </div>
}

view Forecast() {
  live storm = game.colony.weather.next_storm()

  <p class="forecast" class.near={game.colony.weather.is_storm_near()}>
    "Day {@storm.day()}'s storm, from the {@storm.side().name}, would take "
    <b>{game.at_risk.size.with_noun("tile", "tiles")}</b>
  </p>
}

view Time() {
  <div class="clock">
    if game.colony.weather.is_raining() {
      <Icon name={icons.cloud_rain}/>
    } else if game.colony.weather.daylight() >= 0.0 {
      <Icon name={icons.sun}/>
    } else {
      <Icon name={icons.moon}/>
    }
    <span>{read_clock(game.colony.weather)}</span>
    <button
      class="ghost icon small"
      aria-label="Pause"
      data-tip="Pause"
      data-tip-keys="P"
      aria-pressed={game.is_paused}
      on.click={game.toggle_pause()}
    >
      <Icon name={icons.pause}/>
    </button>
    <button
      class="ghost icon small"
      aria-label="Triple speed"
      data-tip="Triple speed"
      data-tip-keys="F"
      aria-pressed={game.is_fast}
      on.click={game.toggle_fast()}
    >
      <Icon name={icons.fast_forward}/>
    </button>
  </div>
}
