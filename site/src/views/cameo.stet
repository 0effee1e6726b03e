import ../drawing/paths
import ../rules/outlines { Outline }

// A small picture of a profile, and of the cutout that lies on it.
pub view Cameo(profile: Outline, cutout: Outline?) {
  <svg class="cameo" viewBox="-108 -116 216 232" aria-hidden="true">
    <ellipse class="mount" rx="108" ry="116"/>
    <path class="black" d={paths.polygons(profile.loops)}/>
    if cutout is some(outline) { <path class="red" d={paths.polygons(outline.loops)}/> }
  </svg>
}
