import ../rules/geometry { Pose, Rotation, xyz }
import ../rules/parts { Material }
import ../rules/shadows { magnification }
import ./models { Model }
import ./paths

// A hue, a saturation, and the lightness in full light.
table paint(material: Material) -> (Int, Int, F64) {
  :wood    => (27, 58, 60.0)
  :iron    => (215, 12, 66.0)
  :brass   => (42, 74, 64.0)
  :china   => (40, 42, 94.0)
  :enamel  => (203, 52, 60.0)
  :leather => (12, 56, 52.0)
  :cloth   => (354, 62, 60.0)
}

// An object in the round. It's drawn at the size of its shadow, and would cover that exactly.
pub view Solid(model: Model, pose: Pose) {
  <g class="solid" stroke-width="0.6" stroke-linejoin="round">
    for i, facet in model.facets(pose) key i {
      (hue, saturation, full) = paint(facet.material)
      lightness = (full * (0.3 + 0.7 * facet.brightness)).round()

      // The stroke closes the hairline gaps between neighboring faces.
      <path
        d={paths.polygons([facet.corners])}
        fill="hsl({hue} {saturation}% {lightness}%)"
        stroke="hsl({hue} {saturation}% {lightness}%)"
      />
    }
  </g>
}

// An object at its own size, in its own place in the room.
pub view LifeSize(model: Model, pose: Pose) {
  <g transform="scale({1.0 / magnification})"><Solid model={model} pose={pose}/></g>
}
