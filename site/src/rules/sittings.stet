// A sitting is all the throws that are made at one target, with their flashes and their cutouts.
import ./flights { Flight }
import ./outlines { Outline }
import ./shadows
import ./silhouettes { likeness }
import ./targets { Cutout, Target }
import ./throws { Throw }
import ./tosses { Phase, Step, Toss }

pub type Sitting {
  pub readonly target: Frozen<Target>,
  // The throw from an earlier sitting that this one opened with. It isn't thrown again.
  pub readonly recalled: Throw? = none,
  pub readonly toss: Toss? = none,
  // Every throw that the player has made, oldest first.
  pub readonly throws: List<Throw> = [],
  // The number of the throw that set off each flash, counting from 1.
  pub readonly flashes: List<Int> = [],
  // The recalled throw's cutout, and then each flash's, once it has been laid over the target.
  pub readonly cutouts: List<Cutout> = [],
  // The latest flash's cutout, until then.
  pub readonly pending: Cutout? = none,
}
  // Every flash belongs to a throw, and no throw has two.
  claim every number in @flashes { 1 <= number <= @throws.size }
  claim every later in 0..@flashes.size {
    every earlier in 0..later { @flashes[earlier] < @flashes[later] }
  }
  // A throw through the beam has had its flash, unless it's still on its way there.
  claim every i, throw in @throws {
    is_flying = i + 1 == @throws.size and @toss?.phase == :flying
    if throw.passage() == :through and not is_flying { @flashes.has(i + 1) }
  }
  // Each flash gives exactly one cutout, though the latest may still be on its way.
  claim head_start(@recalled) + @flashes.size
    == @cutouts.size + if @pending is none { 0 } else { 1 }
  claim (@pending is none) == ((@toss?.phase else :finished) is :flying | :finished)
  // That cutout comes from the throw that set off the flash. The only other is the recalled one.
  claim every i in head_start(@recalled)..@cutouts.size {
    @cutouts[i].throw == @throws[@flashes[i - head_start(@recalled)] - 1]
  }
  claim @recalled is none or @cutouts.first()?.throw == @recalled
  claim @pending is none or @flashes.last() == @throws.size
  // Every cutout is the one that its throw gives, with the score that goes with it.
  claim every cutout in @cutouts { identical(@target.cutout(cutout.throw), some(cutout)) }
  claim if @pending is some(cutout) {
    @toss?.flight.throw == cutout.throw and identical(@target.cutout(cutout.throw), @pending)
  }
  // The throw that's playing out is the latest, and if it's still flying it hasn't had its flash.
  claim @toss?.flight.throw == @throws.last()
  claim if @toss?.phase == :flying { not @flashes.has(@throws.size) }
  // What flies is the target's own object.
  claim if @toss is some(toss) {
    identical(toss.flight, Flight(@target.object.body(), toss.flight.throw))
  }
  // A paused throw stays still until the player moves it. Stepping and skipping use end_phase.
  claim every method except [step, go_on, finish, end_phase] {
    if old @is_paused() { identical(self, old self) }
  }
  // What it opened with is never swapped, and only a launch changes the list of throws.
  claim every method {
    identical(@target, old @target) and @recalled == old @recalled
  }
  claim every method except [launch] { @throws == old @throws }
  // Nothing changes the path of a throw that has left the hand.
  claim every method except [launch] { identical(@toss?.flight, old @toss?.flight) }
  // Nothing takes a throw back to an earlier phase, where it would light up or be cut out again.
  claim every method except [launch] { Int(@phase()) >= Int(old @phase()) }

// How many cutouts a sitting has before its first flash.
spec fn head_start(recalled: Throw?) -> Int {
  if recalled is none { 0 } else { 1 }
}

// It opens with the cutout of the player's best throw, unless that misses the beam.
pub fn Sitting.new(take target: Target, best: Throw? = none) -> Sitting {
  claim identical(result.target, Frozen.of(target))
  claim result.recalled == if best?.passage() == :through { best } else { none }

  // Opening isn't a throw.
  claim result.throws.is_empty() and result.flashes.is_empty() and result.phase() == :finished

  if best is some(throw) and target.cutout(throw) is some(cutout) {
    return Sitting { target: Frozen.of(target), recalled: throw, cutouts: [cutout] }
  }

  Sitting { target: Frozen.of(target) }
}

pub fn Sitting.phase(self) -> Phase { @toss?.phase else :finished }

pub fn Sitting.is_paused(self) -> Bool { @toss?.is_paused else false }

// While it's paused, how long the object has flown.
pub fn Sitting.paused_at(self) -> F64? {
  if @is_paused() { @toss?.flown } else { none }
}

pub fn Sitting.can_pause(self) -> Bool { @toss?.can_pause() else false }

// A throw through the beam is owed its cutout, whether it's watched or skipped. A miss isn't.
spec fn Sitting.cutouts_owed(self) -> Int {
  is_one_coming = @phase() != :finished and @toss?.flight.throw.passage() == :through
  @cutouts.size + if is_one_coming { 1 } else { 0 }
}

// A throw is refused until the one before it has finished.
pub fn Sitting.launch(edit self, throw: Throw) -> Bool {
  claim result == (old @phase() == :finished)
  claim if result {
    @throws == old @throws + [throw] and @phase() == :flying and @toss?.flight.throw == throw
  } else {
    identical(self, old self)
  }

  claim @flashes == old @flashes and identical(@cutouts, old @cutouts)
  claim if result { not @is_paused() }

  if @phase() != :finished { return false }
  @toss = Toss(Flight(@target.object.body(), throw))
  @throws.push(throw)
  true
}

// Lets time pass. Even a long gap ends only one phase, so a slow screen can't miss the flash.
pub fn Sitting.advance(edit self, seconds: F64) {
  claim @cutouts_owed() == old @cutouts_owed()

  is_phase_over = if edit @toss is some(toss) { toss.advance(seconds) } else { false }
  if is_phase_over { @end_phase() }
}

// Stops the object just where it is.
pub fn Sitting.pause(edit self) {
  claim if old @can_pause() { @is_paused() } else { identical(self, old self) }
  claim identical(@toss?.flown, old @toss?.flown)
  claim @phase() == old @phase()
  claim @cutouts_owed() == old @cutouts_owed()

  if edit @toss is some(toss) { toss.pause() }
}

// Moves a paused object along its flight, which ends at the hand and at the cushions.
pub fn Sitting.step(edit self, step: Step) {
  claim if old @toss is some(toss) and old @paused_at() is some(from) {
    wanted = if step == :forward { from + 0.05 } else { from - 0.05 }
    identical(@paused_at(), some(wanted.clamp(0.0, toss.flight.throw.seconds_to_land())))
  } else {
    identical(self, old self)
  }

  // No step gets past the beam without the flash, or sets it off early.
  claim if old @phase() == :flying and @toss is some(toss) and @paused_at() is some(to) {
    throw = toss.flight.throw
    @flashes.has(@throws.size) == (throw.passage() == :through and to >= throw.seconds_to_beam())
  }

  claim @cutouts_owed() == old @cutouts_owed()

  if not @is_paused() { return }
  to = @toss?.step_end(step) else return

  // The flash catches the object in the beam, and then lets it go to where the step ends.
  if @toss?.is_flash_due_by(to) == true { @end_phase() }
  if edit @toss is some(toss) { toss.pause_at(to) }
}

pub fn Sitting.go_on(edit self) {
  claim not @is_paused() and @phase() == old @phase()
  claim @cutouts_owed() == old @cutouts_owed()

  if edit @toss is some(toss) { toss.go_on() }
}

// Skips to the result of the throw that's under way, if there is one.
pub fn Sitting.finish(edit self) {
  claim @phase() == :finished
  claim @cutouts.size == old @cutouts_owed()

  while @phase() != :finished {
    invariant @cutouts_owed() == old @cutouts_owed()

    @end_phase()
  }
}

fn Sitting.end_phase(edit self) {
  if edit @toss is some(toss) {
    toss.end_phase()
    if toss.phase == :flashing {
      @flashes.push(@throws.size)
      @pending = @target.cutout(toss.flight.throw)
    }

    if toss.phase == :finished and @pending.take() is some(cutout) { @cutouts.push(cutout) }
  }
}

// From the flash on, the shadow on the screen is the one that's cut out and scored.
pub proof fn frozen_shadow_is_cut_out(sitting: Sitting) {
  claim if sitting.toss is some(toss) and sitting.pending is some(cutout) {
    shadow = shadows.cast(sitting.target.object.body(), toss.shadow_pose())
    identical(cutout.outline, Outline.around(shadow.silhouette()))
      and identical(cutout.place, shadow.balance_point())
      and cutout.score == likeness(shadow.silhouette(), sitting.target.silhouette)
  }
}
