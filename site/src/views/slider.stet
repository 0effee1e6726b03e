import icons { Icon }
import ../game
import ../rules/dials { Dial }

// One setting of the throw.
pub view Slider(dial: Dial) {
  <Scale
    dial={dial}
    label={dial.label}
    reading={dial.reading(game.aim)}
    on.set={game.set_dial(dial, value)}
    on.nudge={game.nudge(dial, value)}
  />
}

// A slider over a dial's range, with its reading and its buttons, and marks at some of its values.
pub view Scale(
  dial: Dial,
  label: Str,
  reading: Int,
  marks: [Int] = [],
  on.set: Int,
  on.nudge: Int,
  ...input,
) {
  // The browser moves a slider as soon as a finger lands on it, though that may be to scroll the
  // page. So that first move waits until the finger lifts, unless a drag overtakes it.
  var is_landing = false
  var landed_on: Int? = none

  fn slide(value: Int) {
    @landed_on = if @is_landing { some(value) } else { none }
    if not @is_landing { on.set(value) }
    @is_landing = false
  }

  fn lift(is_tap: Bool) {
    @is_landing = false
    if @landed_on.take() is some(value) and is_tap { on.set(value) }
  }

  <div class="dial">
    <span class="name">{label}</span>
    <span class="reading">{dial.describe(reading)}</span>
    <Nudge label={label} step={-1} on.nudge={on.nudge(-1)}/>
    <Nudge label={label} step={1} on.nudge={on.nudge(1)}/>
    <input
      type="range"
      aria-label={label}
      aria-valuetext={dial.describe(reading)}
      min={dial.low}
      max={dial.high}
      value={reading}
      on.input={slide(value)}
      on.pointerdown={@is_landing = event.touch}
      on.pointerup={lift(true)}
      on.pointercancel={lift(false)}
      ...
    />
    if not marks.is_empty() {
      <ul class="marks" aria-label="Marks on {label}">
        for mark in marks {
          <li style.left="{100.0 * F64(mark - dial.low) / F64(dial.high - dial.low)}%">
            <span class="sr-only">{dial.describe(mark)}</span>
          </li>
        }
      </ul>
    }
  </div>
}

// Tab passes these by, since a keyboard has its arrow keys.
view Nudge(label: Str, step: Int, on.nudge) {
  live verb = if step > 0 { "Increase" } else { "Decrease" }

  <button
    class="ghost icon"
    tabindex="-1"
    aria-label="{@verb} {label.lower_ascii()}"
    on.click={on.nudge()}
  >
    <Icon name={if step > 0 { icons.plus } else { icons.minus }}/>
  </button>
}
