import icons { Icon }
import ../game
import ../rules/dials { Dial }

// One setting of the throw.
pub view Slider(dial: Dial) {
  live reading = dial.reading(game.aim)

  <div class="dial">
    <span class="name">{dial.label}</span>
    <span class="reading">{dial.describe(@reading)}</span>
    <Nudge dial={dial} step={-1}/>
    <Nudge dial={dial} step={1}/>
    <input
      type="range"
      aria-label={dial.label}
      aria-valuetext={dial.describe(@reading)}
      min={dial.low}
      max={dial.high}
      value={@reading}
      on.input={game.set_dial(dial, value)}
    />
  </div>
}

// Tab passes these by, since a keyboard has its arrow keys.
view Nudge(dial: Dial, step: Int) {
  live verb = if step > 0 { "Increase" } else { "Decrease" }

  <button
    class="ghost icon"
    tabindex="-1"
    aria-label="{@verb} {dial.name}"
    on.click={game.nudge(dial, step)}
  >
    <Icon name={if step > 0 { icons.plus } else { icons.minus }}/>
  </button>
}
