// The cutter's profile, in its frame.
import ../drawing/paths
import ../game
import ../rules/parts { circle }

const enlargement = 1.4

pub view Portrait() {
  live outline = game.sitting.target.outline
  live profile = paths.polygons(@outline.loops)

  <svg
    class="portrait"
    viewBox="-190 -210 380 440"
    role="img"
    aria-label="The profile to match: {game.commission.title}"
  >
    <Frame/>
    <g transform="scale({enlargement})"><path class="profile" d={@profile}/></g>
  </svg>
}

view Frame() {
  <g>
    <defs>
      <linearGradient id="gilt" x2="1" y2="1">
        <stop offset="0" stop-color="#f6dd92"/>
        <stop offset="0.5" stop-color="#b9862f"/>
        <stop offset="1" stop-color="#6f4c17"/>
      </linearGradient>
      <radialGradient id="mount">
        <stop offset="0.7" stop-color="#f7eed8"/>
        <stop offset="1" stop-color="#ddc99f"/>
      </radialGradient>
    </defs>
    <path class="wire" d="M-70-155L0-235L70-155"/>
    <ellipse class="drop-shadow" cx="6" cy="9" rx="168" ry="180"/>
    <ellipse rx="168" ry="180" fill="url(#gilt)"/>
    <ellipse class="lacquer" rx="163" ry="175"/>
    for i, bead in circle(72, 1) key i {
      <circle cx={bead.x * 156.0} cy={bead.y * 168.0} r="2.4" fill="url(#gilt)"/>
    }
    <ellipse rx="147" ry="159" fill="url(#mount)" stroke="url(#gilt)" stroke-width="5"/>
  </g>
}
