// The buttons that stop a throw in the air.
import ../game

pub view Playback() {
  // Pause and Go on are two buttons, so that Stet keeps the rest of a double tap on one from the
  // other. The focus passes between them.
  fn toggle() {
    game.pause_or_go_on()
    Window.focus("toggle")
  }

  <div class="playback">
    if game.sitting.paused_at() is some(seconds) {
      <p class="flown" role="status">"Paused at {seconds.to_fixed(2)} s"</p>
      <button id="toggle" on.click={toggle()}>"Go on"</button>
    } else if game.sitting.can_pause() {
      <button id="toggle" on.click={toggle()}>"Pause"</button>
    }
  </div>
}
