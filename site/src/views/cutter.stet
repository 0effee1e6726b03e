// What the cutter has to say: the commission, and then a verdict on each throw.
import icons { Icon }
import ../game
import ../rules/grades { star_scores, stars }
import ../rules/silhouettes { Percent }
import ../rules/tosses { Phase }
import ./buttons { OnceButton }
import ./rating { Stars }

table commentary(phase: Phase) -> Str {
  :flying                 => "Up it goes…"
  :flashing or :flying_on => "Flash!"
  :cutting                => "Snip, snip, snip…"
  :laying or :finished    => "Now, let me see…"
}

fn opinion(score: Percent) -> Str {
  match stars(score) {
    0 if score < 45 => "Somebody else entirely."
    0 if score < 65 => "A distant cousin, perhaps."
    0 => "There’s a family resemblance."
    1 => "A fair likeness!"
    2 => "A fine likeness!"
    else => if score == 100 { "I couldn’t tell them apart!" } else { "The very image!" }
  }
}

test opinion {
  44  => "Somebody else entirely."
  45  => "A distant cousin, perhaps."
  74  => "There’s a family resemblance."
  75  => "A fair likeness!"
  85  => "A fine likeness!"
  99  => "The very image!"
  100 => "I couldn’t tell them apart!"
}

pub view Cutter() {
  <section class="cutter" aria-label="The cutter" tabindex="-1">
    <h2>"Throw the {game.commission.object.noun}"</h2>
    <p class="remark">"“{game.commission.remark}”"</p>
    <div class="verdict" role="status"><Verdict/></div>
    <div class="row">
      <OnceButton class="hint" on.press={game.take_hint()}>
        <Icon name={icons.lightbulb}/>{game.next_hint.label}
      </OnceButton>
      if game.sitting.cutouts.any(cutout => stars(cutout.score) > 0) {
        <OnceButton class="next end" on.press={game.take_up_next()}>
          "Next profile" <Icon name={icons.arrow_right}/>
        </OnceButton>
      }
    </div>
  </section>
}

view Verdict() {
  if game.is_throwing {
    <p>
      {commentary(game.phase)}
      if game.phase != :flying and game.sitting.toss?.flight.flips_before_beam() == true {
        " Did you see it flip?"
      }
    </p>
  } else if game.laid is some(cutout) {
    <p class="score"><strong>"{cutout.score}% overlap"</strong><Stars score={cutout.score}/></p>
    <p>
      {opinion(cutout.score)}
      if star_scores.get(stars(cutout.score)) is some(needed) { " Next star at {needed}%." }
    </p>
  } else if game.last_passage is some(passage) {
    <p class="score"><strong>"No flash"</strong></p>
    <p>"It went {passage.name} the beam, so there’s nothing to cut."</p>
  } else {
    <p>
      "Make its shadow match the profile in the frame. An overlap of {star_scores[0]}% earns a star."
    </p>
  }
}
