// The album: every commission, with the player's best cutout laid on it.
import icons { Icon }
import ../game
import ../rules/commissions { Commission, book }
import ../shelf
import ./cameo { Cameo }
import ./notice { AlbumNotice }
import ./panel { Panel }
import ./rating { Stars }

pub view Gallery(on.close) {
  <Panel title="The album" is_wide={true} on.close={on.close()}>
    <AlbumNotice/>
    <ul class="gallery">
      for commission in book key commission.title {
        <li>
          <Entry
            commission={commission}
            on.choose={
              game.take_up(commission)
              on.close()
            }
          />
        </li>
      }
    </ul>
    <footer>
      if shelf.shown.next_unmatched(0) is none {
        <p>"Every profile in the book has its likeness. The cutter bows."</p>
      }
      <button
        on.click={
          game.take_up_stranger()
          on.close()
        }
      >
        <Icon name={icons.dices}/>
        "Invite a stranger"
      </button>
    </footer>
  </Panel>
}

view Entry(commission: Commission, on.choose) {
  live target = commission.target()
  live best = shelf.shown.best(commission.title)
  live cutout = if @best is some(best) { @target.cutout(best.throw) } else { none }

  <button class="plain entry" aria-current={commission == game.commission} on.click={on.choose()}>
    <span class="frame"><Cameo profile={@target.outline} cutout={@cutout?.outline}/></span>
    <span class="title">{commission.title}</span>
    <span class="standing">
      if @best is some(best) {
        <Stars score={best.score}/>
        "{best.score}%"
      } else if shelf.state == :loaded {
        "Not tried"
      } else {
        "Not loaded"
      }
    </span>
  </button>
}
