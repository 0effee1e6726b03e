// The buttons that stop a throw in the air, and step through it.
import ../game

// A time that ends in half a hundredth always goes up, or a step could read as 0.04 s or 0.06 s.
fn hundredths(seconds: F64) -> Text { (seconds + 1e-9).to_fixed(2) }

expect [0.125, 0.125 + 0.05, 0.125 - 0.05, 0.0].map(hundredths) == ["0.13", "0.18", "0.08", "0.00"]

pub view Playback() {
  // Pause and Go on are two buttons, so that Stet keeps the rest of a double tap on one from the
  // other. The focus passes between them.
  fn toggle() {
    game.pause_or_go_on()
    Window.focus("toggle")
  }

  <div class="playback">
    if game.sitting.paused_at() is some(seconds) {
      <p class="flown" role="status">"Paused at " <span>"{hundredths(seconds)} s"</span></p>
      <button class="back" on.click={game.step(:back)}>"Back"</button>
      <button id="toggle" on.click={toggle()}>"Go on"</button>
      <button class="forward" on.click={game.step(:forward)}>"Forward"</button>
    } else if game.sitting.can_pause() {
      <button id="toggle" on.click={toggle()}>"Pause"</button>
    }
  </div>
}
