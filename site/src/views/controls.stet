// The bench where a throw is set up.
import ../game
import ../ids
import ./buttons { OnceButton }
import ./globe { Globe }
import ./slider { Slider }

table Trick  | label: Str   | swing: Int | tilt: Int {
  cartwheel  | "Cartwheel"  | 0          | 0
  somersault | "Somersault" | 90         | 0
  pirouette  | "Pirouette"  | 0          | 90
}

pub view Controls() {
  <div class="controls">
    <section class="arc">
      <h2>"The arc"</h2>
      <Slider dial={:height}/>
      <Slider dial={:reach}/>
      if game.aim.passage() == :through {
        <p class="note">"{game.aim.seconds_to_beam().to_fixed(2)} s to the beam."</p>
      } else {
        <p class="note miss">"This arc goes {game.aim.passage().name} the beam."</p>
      }
    </section>
    <div class="stand"><Globe/></div>
    <section class="axis">
      <h2>"The axis"</h2>
      <Slider dial={:swing}/>
      <Slider dial={:tilt}/>
      <Tricks/>
    </section>
    <section class="spin">
      <h2>"The spin"</h2>
      <Slider dial={:spin}/>
      <p class="note">"About {game.aim.turns_to_beam().abs().to_fixed(2)} turns on the way."</p>
      <OnceButton id={ids.throw_button} class="primary throw" on.press={game.throw_or_skip()}>
        if game.is_throwing { "Skip ahead" } else { "Throw" }
      </OnceButton>
    </section>
  </div>
}

view Tricks() {
  <div class="tricks">
    for trick in Trick.all {
      <button
        class="small"
        aria-pressed={game.aim.swing == trick.swing and game.aim.tilt == trick.tilt}
        on.click={
          game.set_dial(:swing, trick.swing)
          game.set_dial(:tilt, trick.tilt)
        }
      >
        {trick.label}
      </button>
    }
  </div>
}
