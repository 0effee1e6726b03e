import icons { Icon }
import ../game
import ../rules/dials { Dial }

// One setting of the throw. The buttons are for fingers, since a keyboard has its arrow keys.
pub view Slider(dial: Dial) {
  live reading = dial.reading(game.aim)

  <div class="dial dial-{dial.name}">
    <span class="name">{dial.label}</span>
    <span class="reading">{dial.describe(@reading)}</span>
    <button
      class="ghost icon"
      tabindex="-1"
      aria-label="Decrease {dial.name}"
      on.click={game.nudge(dial, -1)}
    >
      <Icon name={icons.minus}/>
    </button>
    <div class="track">
      <input
        type="range"
        aria-label={dial.label}
        aria-valuetext={dial.describe(@reading)}
        min={dial.low}
        max={dial.high}
        value={@reading}
        on.input={game.set_dial(dial, value)}
      />
    </div>
    <button
      class="ghost icon"
      tabindex="-1"
      aria-label="Increase {dial.name}"
      on.click={game.nudge(dial, 1)}
    >
      <Icon name={icons.plus}/>
    </button>
  </div>
}
