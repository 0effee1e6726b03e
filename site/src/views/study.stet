// The study, where a tumble is wound back and forth without being thrown.
import ../drawing/paths { pixels_per_meter }
import ../drawing/solid { Solid }
import ../game
import ../ids
import ../rules/dials { Dial }
import ../rules/geometry { Pose }
import ../rules/outlines { Outline }
import ../rules/shadows { project }
import ../rules/studies { Study }
import ../rules/targets { Cutout }
import ./panel { Panel }
import ./rating { Stars }
import ./slider { Scale }

// The picture reaches this much farther than the profile does, to leave room for a near miss.
const margin = 1.35

pub view StudyPanel(cutout: Cutout, on.close) {
  var study = Study(cutout)
  live preview = @study.preview(game.sitting)

  fn nudge(step: Int) { @study.wind(@study.trial.spin + step) }

  fn use_spin() {
    game.use_trial(@study)
    on.close()
    Window.focus(ids.throw_button)
  }

  // The arrows work wherever the focus is, such as on a button that has just been clicked.
  fn press(event: KeyEvent) {
    if event.alt or event.ctrl or event.meta { return }
    match event.key {
      "ArrowRight" | "ArrowUp" => nudge(1)
      "ArrowLeft" | "ArrowDown" => nudge(-1)
      else => return
    }

    event.prevent_default()
  }

  <Panel class="study" title="The study" on.close={on.close()} on.keydown={press(event)}>
    <dl>
      for dial in Dial.all {
        if dial == :spin { continue }
        <div><dt>{dial.label}</dt><dd>{dial.describe(dial.reading(@study.trial))}</dd></div>
      }
    </dl>
    <div class="pictures">
      <Tracing outline={@preview.outline}/>
      <Posed class="mine" caption="Your pose" pose={@preview.pose}/>
      if game.is_pose_shown {
        <Posed class="cutters" caption="The cutter’s pose" pose={game.cutters_pose}/>
      }
    </div>
    <div class="winder">
      <Scale
        dial={:spin}
        label="Trial spin"
        reading={@study.trial.spin}
        marks={@study.marks(game.sitting)}
        autofocus
        on.set={@study.wind(value)}
        on.nudge={nudge(value)}
      />
    </div>
    <div class="outcome">
      <p role="status">
        if @study.score(game.sitting) is some(score) {
          "{score}% overlap" <Stars score={score}/>
        } else {
          "Not thrown yet"
        }
      </p>
      <button class="primary" on.click={use_spin()}>"Use this spin"</button>
    </div>
  </Panel>
}

// The profile, with an outline drawn on it in pencil where its cutout would lie.
view Tracing(outline: Outline) {
  live path = paths.polygons(outline.loops)
  live profile = game.sitting.target.outline
  live extent = @profile.loops
      .flat_map(points => points.map(at => max(at.x.abs(), at.y.abs())))
      .max()
    else panic("no profile is blank")
  live size = 2.0 * margin * @extent * pixels_per_meter

  // The pencil is as fine in a close view as in a wide one.
  live point = @size / 260.0

  <figure class="tracing">
    <svg
      viewBox="{-@size / 2.0} {-@size / 2.0} {@size} {@size}"
      style.--point={@point}
      role="img"
      aria-label="A pencil outline"
    >
      <defs>
        <pattern
          id="hatching"
          width="5"
          height="5"
          patternUnits="userSpaceOnUse"
          patternTransform="rotate(40) scale({@point})"
        >
          <path class="hatch" d="M2 0v5"/>
        </pattern>
      </defs>
      <path class="wanted" d={paths.polygons(@profile.loops)}/>
      <path class="sheen" d={@path} fill="url(#hatching)"/>
      <path class="pencil" d={@path}/>
    </svg>
    <figcaption>"Your shadow on the profile"</figcaption>
  </figure>
}

// The object as the lamp sees it, in the middle of its picture however high it crosses the beam.
view Posed(caption: Str, pose: Pose, ...figure) {
  <figure ...>
    <svg viewBox="-105 -105 210 210" role="img" aria-label="The {game.commission.object.noun}">
      <g transform={paths.translation(-project(pose.at))}>
        <Solid model={game.model} pose={pose}/>
      </g>
    </svg>
    <figcaption>{caption}</figcaption>
  </figure>
}
