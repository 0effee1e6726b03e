// The room where things are thrown. Its origin is the middle of the beam.
import ../drawing/measures { screen_y, stage_box }
import ../drawing/paths
import ../drawing/solid { LifeSize }
import ../game
import ../rules/geometry { Point, Pose, Rotation, xy, xyz }
import ../rules/throws { hand }
import ../rules/tosses { flash_seconds }
import ./arc { Arc }
import ./scenery { Cushions, Hand, Lantern, Rays }
import ./screen { Screen, ShadowsEdge }

const held: Pose = Pose { turn: Rotation.identity(), at: xyz(hand.x, hand.y, 0) }
const on_screen: Text = "translate(0 {screen_y})"

// The press that took hold of the knob, and where the knob was then.
data Grip { pointer: Int, pressed_at: Point, peak: Point }

fn in_window(event: PointerEvent) -> Point { xy(event.client_x, -event.client_y) }

pub view Stage() {
  var grip: Grip? = none
  live pose = if game.is_throwing and game.sitting.toss is some(toss) { toss.pose() } else { held }
  live underside =
    game.model.body.parts.flat_map(part => part.corners.map(at => at.y)).min() else 0.0
  live is_back_in_hand = game.sitting.paused_at() is some(seconds) and seconds < 0.005

  fn grab(event: PointerEvent) {
    @grip = Grip { pointer: event.id, pressed_at: in_window(event), peak: game.aim.peak() }
  }

  fn drag(event: PointerEvent) {
    if @grip is some(grip) and grip.pointer == event.id {
      meters_per_pixel = stage_box.width / event.width / paths.pixels_per_meter
      game.move_peak(grip.peak + (in_window(event) - grip.pressed_at) * meters_per_pixel)
    }
  }

  fn let_go(event: PointerEvent) {
    if @grip?.pointer == event.id { @grip = none }
  }

  <svg
    class="stage"
    viewBox={stage_box.attribute()}
    role="img"
    aria-label="The {game.commission.object.noun}, the lamp and the paper screen"
    on.pointermove={drag(event)}
    on.pointerup={let_go(event)}
    on.pointercancel={let_go(event)}
    on.pointerleave={let_go(event)}
  >
    <defs>
      <radialGradient id="halo">
        <stop offset="0.2" stop-color="#ffe9b0" stop-opacity="0.9"/>
        <stop offset="1" stop-color="#ffe9b0" stop-opacity="0"/>
      </radialGradient>
    </defs>
    if game.is_flashing {
      <circle
        class="flash"
        style.--flash-time="{flash_seconds}s"
        cy={screen_y}
        r="620"
        fill="url(#halo)"
      />
    }
    <g transform={on_screen}><Screen/></g>
    <Rays/>
    <g transform={paths.translation(hand + xy(0, @underside))}>
      <Hand has_let_go={game.is_throwing and not @is_back_in_hand}/>
    </g>
    if not game.is_throwing { <Arc on.grab={grab(value)}/> }
    <g class="object" class.held={not game.is_throwing} class.caught={game.is_flashing}>
      <LifeSize model={game.model} pose={@pose}/>
    </g>
    if game.is_flashing { <g transform={on_screen}><ShadowsEdge/></g> }
    <Cushions/>
    <Lantern is_flashing={game.is_flashing}/>
  </svg>
}
