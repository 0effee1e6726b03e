// The buttons that stop a throw in the air, and step through it.
import browser
import ../game
import ../ids

// A time that ends in half a hundredth always goes up, or a step could read as 0.04 s or 0.06 s.
fn hundredths(seconds: F64) -> Text { (seconds + 1e-9).to_fixed(2) }

expect [0.125, 0.125 + 0.05, 0.125 - 0.05, 0.0].map(hundredths) == ["0.13", "0.18", "0.08", "0.00"]

fn pass_focus_on() {
  heir =
    document.get_element_by_id(ids.pause_button) else document.get_element_by_id(ids.throw_button)
  if heir is some(button) { button.focus(prevent_scroll: true) }
}

pub view Playback() {
  // When a button goes away with the focus on it, Stet gives that to this element.
  <div class="playback" tabindex="-1" on.focus={pass_focus_on()}>
    // Pause and Go on are two buttons, so that Stet keeps the rest of a double tap on one from the
    // other.
    if game.sitting.paused_at() is some(seconds) {
      <p class="flown" role="status">"Paused at " <span>"{hundredths(seconds)} s"</span></p>
      <button class="back" on.click={game.step(:back)}>"Back"</button>
      <button id={ids.pause_button} class="toggle" on.click={game.pause_or_go_on()}>"Go on"</button>
      <button class="forward" on.click={game.step(:forward)}>"Forward"</button>
    } else if game.sitting.can_pause() {
      <button id={ids.pause_button} class="toggle" on.click={game.pause_or_go_on()}>"Pause"</button>
    }
  </div>
}
