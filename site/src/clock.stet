// The time of day, and the buttons that pause it or hurry it along.
import icons { Icon }
import ./game
import ./rules/readings { read_clock }

pub view ClockBar() {
  <div class="clock">
    if game.colony.weather.daylight() >= 0.0 {
      <Icon name={icons.sun}/>
    } else {
      <Icon name={icons.moon}/>
    }
    <span>{read_clock(game.colony.weather)}</span>
    <button
      class="ghost icon small"
      aria-label="Pause"
      data-tip="Pause"
      data-tip-keys="P"
      aria-pressed={game.is_paused}
      on.click={game.toggle_pause()}
    >
      <Icon name={icons.pause}/>
    </button>
    <button
      class="ghost icon small"
      aria-label="Triple speed"
      data-tip="Triple speed"
      data-tip-keys="F"
      aria-pressed={game.is_fast}
      on.click={game.toggle_fast()}
    >
      <Icon name={icons.fast_forward}/>
    </button>
  </div>
}
