import icons { Icon }
import ./game
import ./rules/commissions { book }
import ./rules/grades { star_scores }
import ./sound
import ./views/controls { Controls }
import ./views/cutter { Cutter }
import ./views/cuttings { Cuttings }
import ./views/gallery { Gallery }
import ./views/portrait { Portrait }
import ./views/stage { Stage }

view Page() {
  var shows_album = false

  <div class="parlor dark">
    <header>
      <h1>"The Tumbling Silhouette"</h1>
      <span class="tally">
        <Icon name={icons.star}/>
        "{game.album.total_stars()} of {book.size * star_scores.size}"
        <span class="sr-only">" stars"</span>
      </span>
      <button class="ghost" on.click={@shows_album = true}>
        <Icon name={icons.book_open}/>"Album"
      </button>
      <button
        class="ghost icon"
        aria-label="Sound"
        aria-pressed={sound.is_on}
        on.click={sound.toggle()}
      >
        <Icon name={if sound.is_on { icons.volume_2 } else { icons.volume_x }}/>
      </button>
    </header>
    <main>
      <div class="wall"><div class="room"><Stage/><Portrait/></div></div>
      <div class="bench">
        <Controls/>
        <Cutter/>
        <Cuttings/>
      </div>
    </main>
    if @shows_album { <Gallery on.close={@shows_album = false}/> }
  </div>
}
