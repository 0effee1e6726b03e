// The furniture of the stage, in its pixels. None of it plays a part in the rules.
import ../drawing/measures { lantern_y, lit_radius, screen_y }

pub view PaperScreen() {
  <g>
    <path class="cord" d="M-150 -178L0 -226L150 -178"/>
    <circle class="brass" cy="-226" r="4"/>
    <rect class="drop-shadow" x="-174" y="-168" width="360" height="348" rx="4"/>
    <rect class="sheet" x="-180" y="-176" width="360" height="348"/>
    for y in [-176, 172] {
      <rect class="roller" x="-190" y={y - 5} width="380" height="10" rx="5"/>
      for x in [-193, 193] { <circle class="brass" cx={x} cy={y} r="7"/> }
    }
  </g>
}

// A magic lantern, seen from behind.
pub view Lantern(is_flashing: Bool) {
  <g transform="translate(0 {lantern_y})" class.flashing={is_flashing}>
    <circle class="halo" r="74" fill="url(#halo)"/>
    <path class="dark-brass" d="M-30 38l10-14h40l10 14zM-7-44h14v18h-14z"/>
    <path class="brass" d="M-13-43q13-14 26 0z"/>
    <circle class="brass" r="30"/>
    <circle class="casing" r="25"/>
    for vent in 0..8 {
      <path class="flame" d="M0-8q5-8 0-13q-5 5 0 13z" transform="rotate({45 * vent})"/>
    }
    <circle class="brass" r="4.5"/>
  </g>
}

// The lantern's rays spread until they just touch the lit circle, on either side.
fn rays_path() -> Text {
  sine = lit_radius / (lantern_y - screen_y)
  x = (lit_radius * (1.0 - sine * sine).sqrt()).round()
  y = (screen_y + lit_radius * sine).round()
  "M0 {lantern_y}L{-x} {y}A{lit_radius} {lit_radius} 0 0 0 {x} {y}z"
}

expect rays_path() == "M0 212L-115 85A156 156 0 0 0 115 85z"

pub view Rays() { <path class="rays" d={rays_path()}/> }

pub view Cushions() {
  <g>
    for i, x in [-208, -108, 108, 208, 308, 408, 508, 608] key i {
      <g
        class="cushion"
        class.plum={i % 2 == 1}
        transform="translate({x} 226) rotate({i % 3 * 2 - 2})"
      >
        <path d="M-56-17Q0-34 56-17Q49 0 56 17Q0 28-56 17Q-49 0-56-17z"/>
        <path class="piping" d="M-51-1Q0 7 51-1M-12-15q12 6 24 0"/>
      </g>
    }
  </g>
}

// An open hand in a white glove, whose palm the style sheet moves to the origin.
pub view Hand(has_let_go: Bool) {
  <g class="hand" class.flung={has_let_go}>
    <path class="sleeve" d="M-58 68L-46 98L-250 228L-280 170z"/>
    <path
      class="glove"
      d="M-50 70Q-36 64-26 52q8-7 10 0q0 6-7 15Q2 72 20 66L42 53q8-2 5 5L28 78Q-4 95-42 90z"
    />
    <path class="stitch" d="M6 76Q24 74 40 60M4 82Q20 80 30 73"/>
    <path class="glove" d="M-61 67l12-4l12 31l-12 5z"/>
    <circle class="brass" cx="-46" cy="89" r="2.6"/>
  </g>
}
