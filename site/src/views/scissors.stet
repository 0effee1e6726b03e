import math { pi }
import ../drawing/paths
import ../rules/outlines { Outline }

pub const snip_count = 9

// The scissors, part of the way round an outline, and the cut that they've left behind them.
pub view Scissors(outline: Outline, progress: F64) {
  live cut = outline.cut(progress)
  live opening = 4.0 + 20.0 * (progress * F64(snip_count) * pi).sin().abs()

  // They point along the last stretch of the cut, so that they don't jerk at every small corner.
  live heading = @cut.at - outline.cut(max(progress - 0.04, 0.0)).at + @cut.heading * 0.001
  live degrees = -@heading.y.atan2(@heading.x).to_degrees()

  <g>
    <path class="cut" d={paths.lines(@cut.lines)}/>
    <g class="scissors" transform="{paths.translation(@cut.at)} rotate({@degrees}) translate(-8 0)">
      for side in [-1, 1] {
        <g transform="scale(1 {side}) rotate({-@opening})">
          <path class="blade" d="M-8-3Q18-8 44 0L-8 3z"/>
          <path class="grip" d="M-6 0L-22 5a10 7 0 0 0-20 0a10 7 0 0 0 20 0"/>
        </g>
      }
      <circle class="screw" r="2.2"/>
    </g>
  </g>
}
