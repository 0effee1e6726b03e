// The wall that the stage and the frame stand against, with the buttons that go by the frame.
import ../drawing/measures { frame_box, screen_y, stage_box }
import ../game
import ../ids
import ./panel { PanelOpener }
import ./playback { Playback }
import ./portrait { Portrait }
import ./stage { Stage }

pub view Room(on.study) {
  <div class="wall">
    // From these, room.css works out the way from the screen to the frame.
    <div
      id={ids.room}
      class="room"
      style.--stage-width={stage_box.width}
      style.--screen-from-left={-stage_box.left}
      style.--screen-from-top={screen_y - stage_box.top}
      style.--frame-width={frame_box.width}
      style.--frame-height={frame_box.height}
      style.--profile-from-left={-frame_box.left}
      style.--profile-from-top={-frame_box.top}
    >
      <Stage/>
      <Portrait/>
      <Playback/>
      if game.laid is not none {
        <PanelOpener class="open-study" on.open={on.study()}>"Study the tumble"</PanelOpener>
      }
    </div>
  </div>
}
