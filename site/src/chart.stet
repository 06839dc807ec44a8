// A chart of how the mound has breathed over the last day.
import ./game
import ./rules/breaths { samples_per_day }

const bar_spacing = 6
const half_height = 28.0

// The scale never shows less than this, so that a feeble draft looks feeble.
const least_peak = 40

fn describe(breath: Int) -> Text {
  match breath {
    0 => "No chimney is drawing."
    1.. => "The main chimney draws {breath} upward."
    else => "The main chimney draws {-breath} downward."
  }
}

pub view Chart() {
  live samples = game.colony.breaths.samples
  live latest = game.colony.breaths.latest
  live peak = max(@samples.map(breath => breath.abs()).max() else 0, least_peak)

  <section>
    <h2>"A day's breath"</h2>
    <svg
      viewBox="0 -32 {samples_per_day * bar_spacing} 78"
      role="img"
      aria-label="The draft through the last day"
    >
      <rect class="night" x="0" y="-32" width="288" height="64" rx="6"/>
      <rect class="day" x="72" y="-32" width="144" height="64"/>
      <line class="axis" x1="0" x2="288" y1="0" y2="0"/>
      for i, breath in @samples key i {
        x = i * bar_spacing + 3
        <line
          class="bar"
          class.sinking={breath < 0}
          x1={x}
          x2={x}
          y1="0"
          y2={-half_height * F64(breath) / F64(@peak)}
        />
      }
      <line
        class="now"
        x1={(@latest + 1) * bar_spacing}
        x2={(@latest + 1) * bar_spacing}
        y1="-32"
        y2="32"
      />
      <text x="72" y="44">"dawn"</text>
      <text x="144" y="44">"noon"</text>
      <text x="216" y="44">"dusk"</text>
    </svg>
    <p class="breath">{describe(@samples[@latest])}</p>
  </section>
}
