// The throw that's being set up, sketched across the stage.
import ../drawing/paths { pixels_per_meter }
import ../drawing/solid { LifeSize }
import ../game
import ../rules/throws { beam_radius }

const dot_count = 44

// The object is sketched this far along its way to the beam. The rest is for the player to judge.
const ghost_shares = [0.33, 0.66]

pub view Arc(on.grab: PointerEvent) {
  live throw = game.aim
  live crossing = paths.pixels(@throw.position(@throw.seconds_to_beam()))
  live gate = beam_radius * pixels_per_meter

  <g class="sketch" class.miss={@throw.passage() != :through}>
    <path class="gate" d="M-8 {-@gate}h16m-8 0V{@gate}m-8 0h16"/>
    for i, share in ghost_shares key i {
      <g class="ghost-pose">
        <LifeSize model={game.model} pose={game.plan.pose(@throw.seconds_to_beam() * share)}/>
      </g>
    }
    if game.is_pose_shown { <CuttersPose/> }
    for i in 1..dot_count {
      at = paths.pixels(@throw.position(@throw.seconds_to_land() * F64(i) / F64(dot_count)))
      <circle class="dot" cx={at.x} cy={at.y} r="2.4"/>
    }
    if @throw.passage() == :through { <circle class="crossing" cy={@crossing.y.round()} r="5"/> }
    // Stet has an element follow the pointer past its edges only if it has on.pointermove too. The
    // moves then bubble up to the stage, which does the dragging.
    <g
      class="handle"
      transform={paths.translation(@throw.peak())}
      on.pointerdown={if event.button == 0 { on.grab(event) }}
      on.pointermove={}
    >
      <circle r="53" fill="transparent"/>
      <circle class="knob" r="14"/>
      <path class="arrows" d="M0-10l4 5h-8zM0 10l4-5h-8zM-10 0l5 4v-8zM10 0l-5 4v-8z"/>
    </g>
  </g>
}

view CuttersPose() {
  <g class="cutters-pose">
    <LifeSize model={game.model} pose={game.cutters_pose}/>
    <text y="-140">"the cutter’s pose"</text>
  </g>
}
