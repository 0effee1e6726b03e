import widgets/shortcuts { Command }
import ../rules/grades { star_scores }
import ../rules/tosses { step_seconds }
import ./panel { Panel }

pub type Shortcut = throw | pause | back | forward | study | hint | album | help

pub live commands = [
  Command { id: Shortcut.throw, label: "Throw, or skip ahead", keys: "t" },
  Command { id: Shortcut.pause, label: "Pause, or go on", keys: "p" },
  Command { id: Shortcut.back, label: "Step back, while paused", keys: "," },
  Command { id: Shortcut.forward, label: "Step forward, while paused", keys: "." },
  Command { id: Shortcut.study, label: "Study the tumble", keys: "s" },
  Command { id: Shortcut.hint, label: "Take the next hint", keys: "h" },
  Command { id: Shortcut.album, label: "Open the album", keys: "a" },
  Command { id: Shortcut.help, label: "Show this page", keys: "?" },
]

pub view Help(on.close) {
  <Panel title="How to play" on.close={on.close()}>
    <p>"The cutter once threw this very object, and framed its shadow. Make the same shadow."</p>
    <ol>
      <li>
        <strong>"Set the arc. "</strong>
        "Drag the brass knob at its peak. The dots have to cross the upright line in the light, "
        "or there’s no flash. Near the line’s ends, the edge of the light clips the shadow."
      </li>
      <li>
        <strong>"Choose an axis and a spin. "</strong>
        "Drag the needle over the globe. The green arrow shows how far a steady spin would turn "
        "before the lamp, but uneven things wobble, and sometimes flip right over."
      </li>
      <li>
        <strong>"Throw. "</strong>
        "The frozen shadow is cut out, and laid in red on the profile, center on center. "
        "Your score is the area that both cover, out of the area that either covers."
      </li>
      <li>
        <strong>"Pause. "</strong>
        "Stop a throw anywhere between the hand and the cushions. Back and Forward, or the comma "
        "and period keys, move it {step_seconds} s along its flight, and Go on plays it from there. "
        "None of that changes its cutout or its score."
      </li>
      <li>
        <strong>"Study the tumble. "</strong>
        "While a cutout lies on the profile, wind a trial spin back and forth with its arc and axis, "
        "and watch the pose and the outline in pencil. Only spins that you’ve thrown are marked and "
        "scored. Use this spin sets the dials, ready to throw."
      </li>
    </ol>
    <p>
      "Stars come at {star_scores[0]}%, {star_scores[1]}% and {star_scores[2]}%. "
      "Any pose with the right shadow will do, and hints, studies and extra throws cost nothing."
    </p>
    <shortcuts.Sheet class="keys" commands={@commands}/>
  </Panel>
}
