// Every cutout of this sitting, newest first. Picking one up sets the dials as they were for it.
import ../game
import ./cameo { Cameo }

pub view Cuttings() {
  live profile = game.sitting.target.outline

  <section class="cuttings">
    <h2>"Your cutouts"</h2>
    if game.cutouts.is_empty() {
      <p>"They’ll collect here. Pick one up to go back to its throw."</p>
    }
    <ul>
      for i, cutout in reverse game.cutouts key i {
        <li>
          <button
            class="plain"
            aria-label="Go back to cutout {i + 1}, {cutout.score}%"
            aria-current={game.laid_place == i}
            disabled={game.is_throwing}
            on.click={game.pick_up(i)}
          >
            <Cameo profile={@profile} cutout={cutout.outline}/>
            <span>"{cutout.score}%"</span>
          </button>
        </li>
      }
    </ul>
  </section>
}
