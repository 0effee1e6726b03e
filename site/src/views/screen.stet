// The paper screen, with the light and the shadow that fall on it.
import ../drawing/measures { lit_radius }
import ../drawing/paths
import ../game
import ../rules/shadows
import ../rules/tosses { Toss }
import ./scenery { PaperScreen }
import ./scissors { Scissors }

pub view Screen() {
  <g>
    <defs>
      <radialGradient id="lamplight">
        <stop offset="0" stop-color="#fbeec6"/>
        <stop offset="0.75" stop-color="#ecd191"/>
        <stop offset="1" stop-color="#cfa862"/>
      </radialGradient>
      <clipPath id="lit"><circle r={lit_radius}/></clipPath>
    </defs>
    <PaperScreen/>
    <circle r={lit_radius} fill="url(#lamplight)"/>
    <circle class="glare" class.flashing={game.is_flashing} r={lit_radius}/>
    if game.sitting.toss is some(toss) and toss.phase is not :laying | :finished {
      <CastShadow toss={toss}/>
    }
    if game.sitting.pending is some(cutout) {
      <g transform={paths.translation(cutout.place)}>
        if game.phase == :cutting {
          <Scissors outline={cutout.outline} progress={game.progress}/>
        }
        if game.phase == :laying {
          <path class="hole" d={paths.polygons(cutout.outline.loops)}/>
        }
      </g>
    }
  </g>
}

view CastShadow(toss: Toss) {
  live is_frozen = toss.phase != :flying
  live pose = toss.shadow_pose()
  live path = paths.polygons(shadows.cast(game.model.body, @pose).patches)

  <path class="shadow" class.frozen={@is_frozen} clip-path="url(#lit)" d={@path}/>
}

// The edge of the frozen shadow, to be drawn over whatever stands in front of it.
pub view ShadowsEdge() {
  cutout = game.sitting.pending else return
  path = paths.polygons(cutout.outline.loops)

  <g class="edge" transform={paths.translation(cutout.place)}>
    <path class="dark-line" d={path}/>
    <path class="bright-line" d={path}/>
  </g>
}
