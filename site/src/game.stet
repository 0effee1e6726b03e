// The state of play, and the only ways to change it.
import ./drawing/models { Model }
import ./ids
import ./rules/albums { Attempt, Best }
import ./rules/commissions { Commission, book, stranger }
import ./rules/dials { Dial }
import ./rules/flights { Flight }
import ./rules/geometry { Point }
import ./rules/hints { Hint }
import ./rules/sittings { Sitting }
import ./rules/studies { Study }
import ./rules/throws { Throw }
import ./rules/tosses { Step, flash_seconds }
import ./shelf

// A hidden tab gets no frames, so a throw picks up where it left off.
const longest_frame_ms = 100.0
const stranger_count = 9999

// The page opens once the album is no longer awaited, since it decides the first commission.
pub var is_open = false
pub var commission = book[0]
pub var sitting = Sitting(@commission.target())
pub var aim = Throw {}
pub var next_hint = Hint.pose
var picked: Int? = none

pub live model = Model(@commission.object.body())
pub live plan = Flight(@model.body, @aim)
pub live cutters_pose = Flight(@model.body, @commission.throw).pose_at_beam()
pub live is_pose_shown = @next_hint != :pose
pub live phase = @sitting.phase()
pub live is_throwing = @phase != :finished
pub live is_paused = @sitting.is_paused()
pub live is_flashing = @phase == :flashing or (@phase == :flying_on and flash_in_passing.running)
pub live progress = @sitting.toss?.progress() else 0.0
pub live last_passage = @sitting.toss?.flight.throw.passage()
pub live cutouts = @sitting.cutouts

// Which cutout is lying on the profile: one that was picked up or recalled, or the last throw's.
pub live laid_place = if @picked is none and not @is_throwing and @last_passage == :through {
  some(@cutouts.size - 1)
} else {
  @picked
}

pub live laid = @laid_place.map(place => @cutouts[place])

// The stage draws the commission's object and the album uses its title, but the sitting scores.
tested claim @sitting.target.object == @commission.object
tested claim @sitting.target.throw == @commission.throw

// An old cutout never lies on the profile while a new one is on its way.
tested claim if @is_throwing { @picked is none }

pub fn set_dial(dial: Dial, value: Int) { dial.set(edit @aim, value) }

pub fn nudge(dial: Dial, step: Int) { set_dial(dial, dial.reading(@aim) + step) }

pub fn move_peak(to: Point) { dials.move_peak(edit @aim, to) }

pub fn point_axis(at: Point) { dials.point_axis(edit @aim, at) }

pub fn take_hint() {
  @aim = @next_hint.apply(@aim, @sitting.target.throw)
  @next_hint = @next_hint.next()
}

pub fn pick_up(place: Int) {
  @picked = place
  @aim = @cutouts[place].throw
}

pub fn use_trial(study: Study) { @aim = study.trial }

pub fn throw_or_skip() {
  // In a small window, reaching the dials may have scrolled the room away.
  Window.scroll_into_view(ids.room)
  @picked = none
  throw = @aim
  if @sitting.launch(throw) {
    shelf.hold_shown()
    save(throw)
  } else {
    @sitting.finish()
  }
}

pub fn pause_or_go_on() {
  if @is_paused { @sitting.go_on() } else { @sitting.pause() }
}

pub fn step(way: Step) {
  flashes = @sitting.flashes.size
  @sitting.step(way)
  if @sitting.flashes.size > flashes { flash_in_passing() }
}

// A step over the beam doesn't wait there, so its flash is timed by the clock.
action flash_in_passing() {
  restart if running

  await sleep(Duration.from_ms((flash_seconds * 1000.0).to_int_clamped()))
}

// A throw counts even if nobody stays to watch it. Misses and strangers stay out of the album.
fn save(throw: Throw) {
  if not book.has(@commission) { return }
  score = @sitting.target.score(throw) else return
  shelf.keep(Attempt { title: @commission.title, best: Best { throw, score } })
}

pub fn take_up(next: Commission) {
  if next != @commission { begin(next) }
}

// The shelf is read just this once, so that a later save can't move the dials.
fn begin(next: Commission) {
  claim never uses Storage.set

  best = if book.has(next) { shelf.album.best(next.title)?.throw } else { none }
  @commission = next
  @sitting = Sitting(next.target(), best: best)
  @aim = @sitting.recalled else Throw {}
  @next_hint = :pose
  @picked = if @sitting.recalled is none { none } else { some(0) }
}

pub fn take_up_stranger() { take_up(stranger(u32(1 + Random.below(stranger_count)))) }

// Once the book is done, strangers follow one another for ever.
pub fn take_up_next() {
  // A recalled cutout may have a star that its saved score hasn't, so this may come back to it.
  if book.find(@commission) is some(place)
      and shelf.shown.next_unmatched(place + 1) is some(next)
      and next != place {
    take_up(book[next])
  } else {
    take_up_stranger()
  }
}

task open {
  run while not @is_open

  await until shelf.state != :awaited

  // An album that's late can't say which profiles are still unmatched.
  place = if shelf.state == :late { 0 } else { shelf.album.next_unmatched(0) else 0 }
  begin(book[place])
  @is_open = true
}

task play_out {
  run while @is_throwing and not @is_paused

  var last_frame = await Window.next_frame()
  loop {
    now = await Window.next_frame()
    @sitting.advance(min(now - last_frame, longest_frame_ms) / 1000.0)
    last_frame = now
  }
}
