import icons { Icon }
import widgets/shortcuts
import ./game
import ./rules/commissions { book }
import ./rules/grades { star_scores }
import ./rules/sittings { Sitting }
import ./rules/targets { Cutout }
import ./shelf
import ./sound
import ./views/controls { Controls }
import ./views/cutter { Cutter }
import ./views/cuttings { Cuttings }
import ./views/gallery { Gallery }
import ./views/help { Help }
import ./views/notice { AlbumNotice }
import ./views/panel { ClickShield }
import ./views/room { Room }
import ./views/study { StudyPanel }

// A crash or another tab can undo a text that's stored, so only the sound switch stores one.
claim never uses Storage.set except [Storage.set_file, sound.toggle]

// Only a throw writes to the album. package.stet leaves `keep` as the one way to do that.
claim before shelf.keep(attempt) {
  any Sitting.launch(_, throw) returned true { attempt.best.throw == throw }
}

var shows_album = false
var shows_help = false
var studied: Cutout? = none
var listener = shortcuts.Listener()

fn press(event: KeyEvent) {
  shortcut = @listener.press(event, help.commands) else return

  // A held key would otherwise throw and skip by turns, or use up every hint.
  if event.repeat and shortcut is not :back | :forward { return }
  match shortcut {
    :throw => game.throw_or_skip()
    :pause => game.pause_or_go_on()
    :back => game.step(:back)
    :forward => game.step(:forward)
    :study => @studied = game.laid
    :hint => game.take_hint()
    :album => @shows_album = true
    :help => @shows_help = true
  }
}

view Page() {
  if not game.is_open { return }
  <div class="parlor dark" on.keydown={press(event)}>
    <Masthead/>
    <main>
      <Room on.study={@studied = game.laid}/>
      <div class="bench">
        <AlbumNotice/>
        <Controls/>
        <Cutter/>
        <Cuttings/>
      </div>
    </main>
    if @shows_album { <Gallery on.close={@shows_album = false}/> }
    if @shows_help { <Help on.close={@shows_help = false}/> }
    if @studied is some(cutout) { <StudyPanel cutout={cutout} on.close={@studied = none}/> }
    <ClickShield layer={:page}/>
  </div>
}

view Masthead() {
  <header>
    <h1>"The Tumbling Silhouette"</h1>
    <span class="tally">
      <Icon name={icons.star}/>
      if shelf.state == :loaded { "{shelf.shown.total_stars()}" } else { "?" }
      " of {book.size * star_scores.size}"
      <span class="sr-only">" stars"</span>
    </span>
    <button class="ghost" on.click={@shows_album = true}>
      <Icon name={icons.book_open}/>"Album"
    </button>
    <button class="ghost" on.click={@shows_help = true}>
      <Icon name={icons.info}/>"How to play"
    </button>
    <button
      class="ghost icon"
      aria-label="Sound"
      aria-pressed={sound.is_on}
      on.click={sound.toggle()}
    >
      <Icon name={if sound.is_on { icons.volume_2 } else { icons.volume_x }}/>
    </button>
  </header>
}
