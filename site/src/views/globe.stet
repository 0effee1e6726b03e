// The object on a needle, which is its axis of spin. Dragging moves the needle's head over a globe.
import math { tau }
import ../drawing/paths { pixels_per_meter }
import ../drawing/solid { LifeSize }
import ../game
import ../rules/geometry { Pose, Rotation, Vector, xy, xyz }
import ../rules/throws { Throw }

const size = 200.0
const radius = 0.7
const ribbon_steps = 72

pub view Globe() {
  var is_dragging = false
  live head = game.aim.axis().xy() * radius
  live ribbon = ribbon_for(game.aim)

  fn follow(event: PointerEvent) {
    from_center = xy(event.x / event.width - 0.5, 0.5 - event.y / event.height)
    game.point_axis(from_center * (size / pixels_per_meter / radius))
  }

  <svg
    class="globe"
    viewBox="{-size / 2.0} {-size / 2.0} {size} {size}"
    role="img"
    aria-label="The {game.commission.object.noun} on its axis of spin"
    on.pointerdown={
      @is_dragging = event.button == 0
      if @is_dragging { follow(event) }
    }
    on.pointermove={if @is_dragging { follow(event) }}
    on.pointerup={@is_dragging = false}
    on.pointercancel={@is_dragging = false}
  >
    <Cage/>
    <path class="needle far" d={paths.line([-@head, @head])}/>
    <path class="ribbon far" d={paths.line(@ribbon.map(at => at.xy()))}/>
    <g transform="scale(0.9)"><LifeSize model={game.model} pose={Pose.identity()}/></g>
    if game.aim.spin != 0 { <NearRibbon ribbon={@ribbon}/> }
    <path class="needle" d={paths.line([@head * 0.25, @head])}/>
    <circle class="head" r="9" transform={paths.translation(@head)}/>
  </svg>
}

view Cage() {
  <g class="cage">
    edge = radius * pixels_per_meter
    <circle class="glass" r={edge}/>
    <ellipse rx={edge / 2.0} ry={edge}/>
    <ellipse rx={edge} ry={edge / 2.0}/>
    <path d="M{-edge} 0H{edge}M0 {-edge}V{edge}"/>
  </g>
}

// A spiral round the axis, which winds as far as the object turns on its way to the beam.
fn ribbon_for(throw: Throw) -> List<Vector> {
  sideways = xyz(0, 1, 0).cross(Throw { ..throw, tilt: 0 }.axis())
  start = throw.axis().cross(sideways)
  List.filled_by(ribbon_steps + 1, step => {
    turns = throw.turns_to_beam() * F64(step) / F64(ribbon_steps)
    turn = Rotation.from_rotation_vector(throw.axis() * (-tau * turns))
    turn.rotate(start) * (0.6 - 0.05 * turns.abs())
  })
}

// The stretches of the ribbon that pass in front of the object, and its arrowhead.
view NearRibbon(ribbon: [Vector]) {
  live stretches = List.filled_by(ribbon_steps, i => ribbon[i..i + 2].filter(at => at.z > -0.01))
  live tip = ribbon[ribbon_steps].xy()
  live way = (@tip - ribbon[ribbon_steps - 1].xy()).normalize_or_zero() * 0.055

  <g>
    near = @stretches.filter(ends => ends.size == 2).map(ends => ends.map(at => at.xy()))
    barb = @way.perpendicular()
    <path class="ribbon" d={paths.lines(near)}/>
    <path class="arrowhead" d={paths.line([@tip + barb, @tip + @way * 2.0, @tip - barb])}/>
  </g>
}
