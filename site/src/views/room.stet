// The wall that the stage and the frame stand against, with the buttons that go by the frame.
import ../game
import ../ids
import ./panel { PanelOpener }
import ./playback { Playback }
import ./portrait { Portrait }
import ./stage { Stage }

pub view Room(on.study) {
  <div class="wall">
    <div id={ids.room} class="room">
      <Stage/>
      <Portrait/>
      <Playback/>
      if game.laid is not none {
        <PanelOpener class="open-study" on.open={on.study()}>"Study the tumble"</PanelOpener>
      }
    </div>
  </div>
}
