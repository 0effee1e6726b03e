// The cutter's profile, in its frame.
import math { pi }
import ../drawing/measures { frame_box }
import ../drawing/paths
import ../game
import ../rules/grades { stars }
import ../rules/parts { circle }
import ../rules/silhouettes { Percent }
import ../rules/targets { Cutout }

live outline = game.sitting.target.outline
live extent = @outline.loops.flat_map(points => points.map(at => at.length())).max() else 1.0

// A small profile is shown larger, and the cutouts that are laid on it grow by just as much.
live enlargement = (0.9 / @extent).clamp(1.4, 1.9)

pub view Portrait() {
  <svg
    class="portrait"
    viewBox={frame_box.attribute()}
    role="img"
    aria-label="The profile to match: {game.commission.title}"
  >
    <Frame/>
    <g transform="scale({@enlargement})">
      <path class="profile" d={paths.polygons(@outline.loops)}/>
    </g>
    <rect class="plaque" x="-105" y="163" width="210" height="32" rx="4"/>
    <text class="caption" y="185">{game.commission.title}</text>
    if game.laid is some(cutout) {
      <Overlay cutout={cutout} progress={1.0}/>
      <Seal score={cutout.score}/>
    } else if game.phase == :laying and game.sitting.pending is some(cutout) {
      <Overlay cutout={cutout} progress={game.progress}/>
    }
  </svg>
}

// The cutout on its way from the screen to the frame. Where the screen is depends on the layout,
// so the style sheets cover that part of the journey. room.css has the working.
view Overlay(cutout: Cutout, progress: F64) {
  live away = (1.0 + (progress * pi).cos()) / 2.0
  live size = @enlargement + (1.0 - @enlargement) * @away

  <g class="carried" style.--away={@away}>
    <path
      class="cutout"
      transform="{paths.translation(cutout.place * @away)} scale({@size})"
      fill-opacity={0.62 + 0.38 * @away}
      d={paths.polygons(cutout.outline.loops)}
    />
  </g>
}

view Seal(score: Percent) {
  <g transform="translate(-128 128) rotate(-10)">
    <g class="seal" class.earned={stars(score) > 0}>
      for i, scallop in circle(16, 33) key i { <circle cx={scallop.x} cy={scallop.y} r="8"/> }
      <circle class="face" r="32"/>
      <text y="8">"{score}%"</text>
    </g>
  </g>
}

view Frame() {
  <g>
    <defs>
      <linearGradient id="gilt" x2="1" y2="1">
        <stop offset="0" stop-color="#f6dd92"/>
        <stop offset="0.5" stop-color="#b9862f"/>
        <stop offset="1" stop-color="#6f4c17"/>
      </linearGradient>
      <radialGradient id="mount">
        <stop offset="0.7" stop-color="#f7eed8"/>
        <stop offset="1" stop-color="#ddc99f"/>
      </radialGradient>
    </defs>
    <path class="wire" d="M-70-155L0-235L70-155"/>
    <ellipse class="drop-shadow" cx="6" cy="9" rx="168" ry="180"/>
    <ellipse rx="168" ry="180" fill="url(#gilt)"/>
    <ellipse class="lacquer" rx="163" ry="175"/>
    for i, bead in circle(72, 1) key i {
      <circle cx={bead.x * 156.0} cy={bead.y * 168.0} r="2.4" fill="url(#gilt)"/>
    }
    <ellipse rx="147" ry="159" fill="url(#mount)" stroke="url(#gilt)" stroke-width="5"/>
  </g>
}
