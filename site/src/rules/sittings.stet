// A sitting is all the throws that are made at one target. Each goes through its phases just once.
import ./flights { Flight }
import ./geometry { Pose }
import ./outlines { Outline }
import ./shadows
import ./silhouettes { likeness }
import ./targets { Cutout, Target }
import ./throws { Throw }

// A flight is shown this many times slower than life.
const slow_motion = 2.4

pub const flash_seconds = 0.55
pub const cutting_seconds = 1.4

// A paused throw is stepped along its flight by this much.
const step_seconds = 0.05

pub type Step = back | forward

pub type Phase = flying | flashing | falling | cutting | laying | finished

// One throw as it plays out.
pub data Toss {
  flight: Flight,
  phase: Phase = :flying,
  // How long it has been in its phase. A fall counts from the beam, so this is negative if the
  // object has been stepped back to before it.
  seconds: F64 = 0.0,
  // While it's paused, how long the object has flown.
  paused_at: F64? = none,
}

fn Toss.next_phase(self) -> Phase {
  match @phase {
    :flying => if @flight.throw.passage() == :through { :flashing } else { :finished }
    :flashing => :falling
    :falling => :cutting
    :cutting => :laying
    :laying | :finished => :finished
  }
}

fn Toss.phase_seconds(self) -> F64 {
  throw = @flight.throw
  match @phase {
    :flying if throw.passage() == :through => throw.seconds_to_beam() * slow_motion
    :flying => throw.seconds_to_land() * slow_motion + 0.4
    :flashing => flash_seconds
    :falling => 0.45
    :cutting => cutting_seconds
    :laying => 0.6
    :finished => F64.infinity()
  }
}

// How much of its phase has gone by, which is 1 at its end.
pub fn Toss.progress(self) -> F64 { @seconds / @phase_seconds() }

// Whether the object is between the hand and the cushions. A miss lies there for a moment at the
// end of its flying phase.
fn Toss.is_in_air(self) -> Bool {
  match @phase {
    :flying => @seconds < @flight.throw.seconds_to_land() * slow_motion
    :flashing => true
    :falling => @progress() < 1.0
    else => false
  }
}

// How long the object has been in the air. Time stands still for the flash.
fn Toss.flight_seconds(self) -> F64 {
  if @paused_at is some(moment) and @phase != :flashing { return moment }
  match @phase {
    :flying => @seconds / slow_motion
    :flashing => @flight.throw.seconds_to_beam()
    :falling if @seconds < 0.0 => @flight.throw.seconds_to_beam() + @seconds / slow_motion
    :falling => {
      at_beam = @flight.throw.seconds_to_beam()
      at_beam + (@flight.throw.seconds_to_land() - at_beam) * @progress()
    }
    else => @flight.throw.seconds_to_land()
  }
}

// The reverse of flight_seconds: how far into its phase the object reaches a moment of its flight.
fn Toss.seconds_at(self, moment: F64) -> F64 {
  at_beam = @flight.throw.seconds_to_beam()
  match @phase {
    :flying => moment * slow_motion
    :falling if moment < at_beam => (moment - at_beam) * slow_motion
    :falling => (moment - at_beam) / (@flight.throw.seconds_to_land() - at_beam) * @phase_seconds()
    else => @seconds
  }
}

pub fn Toss.pose(self) -> Pose {
  claim if @phase == :flashing { identical(result, @flight.pose_at_beam()) }
  claim if @phase != :flashing and @paused_at is some(moment) {
    identical(result, @flight.pose(moment))
  }

  @flight.pose(@flight_seconds())
}

// The shadow follows the object until the flash, which fixes it to the paper.
pub fn Toss.shadow_pose(self) -> Pose {
  claim if @phase is :flying | :flashing { identical(result, @pose()) }

  if @phase == :flying { @pose() } else { @flight.pose_at_beam() }
}

pub type Sitting {
  pub readonly target: Frozen<Target>,
  // The throw from an earlier sitting that this one opened with. It isn't thrown again.
  pub readonly recalled: Throw? = none,
  pub readonly toss: Toss? = none,
  // Every throw that the player has made, oldest first.
  pub readonly throws: List<Throw> = [],
  // The number of the throw that set off each flash, counting from 1.
  pub readonly flashes: List<Int> = [],
  // The recalled throw's cutout, and then each flash's, once it has been laid over the target.
  pub readonly cutouts: List<Cutout> = [],
  // The latest flash's cutout, until then.
  pub readonly pending: Cutout? = none,
}
  // Every flash belongs to a throw, and no throw has two.
  claim every number in @flashes { 1 <= number <= @throws.size }
  claim every later in 0..@flashes.size {
    every earlier in 0..later { @flashes[earlier] < @flashes[later] }
  }
  // A throw through the beam has had its flash, unless it's still on its way there.
  claim every i, throw in @throws {
    is_flying = i + 1 == @throws.size and @toss?.phase == :flying
    if throw.passage() == :through and not is_flying { @flashes.has(i + 1) }
  }
  // Each flash gives exactly one cutout, though the latest may still be on its way.
  claim head_start(@recalled) + @flashes.size
    == @cutouts.size + if @pending is none { 0 } else { 1 }
  claim (@pending is none) == ((@toss?.phase else :finished) is :flying | :finished)
  // That cutout comes from the throw that set off the flash. The only other is the recalled one.
  claim every i in head_start(@recalled)..@cutouts.size {
    @cutouts[i].throw == @throws[@flashes[i - head_start(@recalled)] - 1]
  }
  claim @recalled is none or @cutouts.first()?.throw == @recalled
  claim @pending is none or @flashes.last() == @throws.size
  // Every cutout is the one that its throw gives, with the score that goes with it.
  claim every cutout in @cutouts { identical(@target.cutout(cutout.throw), some(cutout)) }
  claim if @pending is some(cutout) {
    @toss?.flight.throw == cutout.throw and identical(@target.cutout(cutout.throw), @pending)
  }
  // The throw that's playing out is the latest, and if it's still flying it hasn't had its flash.
  claim @toss?.flight.throw == @throws.last()
  claim if @toss?.phase == :flying { not @flashes.has(@throws.size) }
  // What flies is the target's own object.
  claim if @toss is some(toss) {
    identical(toss.flight, Flight(@target.object.body(), toss.flight.throw))
  }
  // A throw is never paused once the scissors start, and its pose is for the time that it gives.
  claim if @toss is some(toss) and toss.paused_at is some(moment) {
    toss.phase is :flying | :flashing | :falling and identical(toss.flight_seconds(), moment)
  }
  // A paused throw stays still until the player moves it. Stepping and skipping use end_phase.
  claim every method except [step, go_on, finish, end_phase] {
    if old @is_paused() { identical(self, old self) }
  }
  // What it opened with is never swapped, and only a launch changes the list of throws.
  claim every method {
    identical(@target, old @target) and @recalled == old @recalled
  }
  claim every method except [launch] { @throws == old @throws }
  // Nothing changes the path of a throw that has left the hand.
  claim every method except [launch] { identical(@toss?.flight, old @toss?.flight) }
  // Nothing takes a throw back to an earlier phase, where it would light up or be cut out again.
  claim every method except [launch] { Int(@phase()) >= Int(old @phase()) }

// How many cutouts a sitting has before its first flash.
spec fn head_start(recalled: Throw?) -> Int {
  if recalled is none { 0 } else { 1 }
}

// It opens with the cutout of the player's best throw, unless that misses the beam.
pub fn Sitting.new(take target: Target, best: Throw? = none) -> Sitting {
  claim identical(result.target, Frozen.of(target))
  claim result.recalled == if best?.passage() == :through { best } else { none }

  // Opening isn't a throw.
  claim result.throws.is_empty() and result.flashes.is_empty() and result.phase() == :finished

  if best is some(throw) and target.cutout(throw) is some(cutout) {
    return Sitting { target: Frozen.of(target), recalled: throw, cutouts: [cutout] }
  }

  Sitting { target: Frozen.of(target) }
}

pub fn Sitting.phase(self) -> Phase { @toss?.phase else :finished }

pub fn Sitting.paused_at(self) -> F64? { try @toss?.paused_at }

pub fn Sitting.is_paused(self) -> Bool { @paused_at() is not none }

pub fn Sitting.can_pause(self) -> Bool { @toss?.is_in_air() == true and not @is_paused() }

// A throw through the beam is owed its cutout, whether it's watched or skipped. A miss isn't.
spec fn Sitting.cutouts_owed(self) -> Int {
  is_one_coming = @phase() != :finished and @toss?.flight.throw.passage() == :through
  @cutouts.size + if is_one_coming { 1 } else { 0 }
}

// A throw is refused until the one before it has finished.
pub fn Sitting.launch(edit self, throw: Throw) -> Bool {
  claim result == (old @phase() == :finished)
  claim if result {
    @throws == old @throws + [throw] and @phase() == :flying and @toss?.flight.throw == throw
  } else {
    identical(self, old self)
  }

  claim @flashes == old @flashes and identical(@cutouts, old @cutouts)
  claim if result { not @is_paused() }

  if @phase() != :finished { return false }
  @toss = Toss { flight: Flight(@target.object.body(), throw) }
  @throws.push(throw)
  true
}

// Lets time pass. Even a long gap ends only one phase, so a slow screen can't miss the flash.
pub fn Sitting.advance(edit self, seconds: F64) {
  claim @cutouts_owed() == old @cutouts_owed()

  var is_phase_over = false
  if edit @toss is some(toss) and toss.paused_at is none {
    toss.seconds += seconds
    is_phase_over = toss.seconds >= toss.phase_seconds()
  }

  if is_phase_over { @end_phase() }
}

// Stops the object just where it is.
pub fn Sitting.pause(edit self) {
  claim if old @can_pause() { @is_paused() } else { identical(self, old self) }
  claim identical(@toss?.flight_seconds(), old @toss?.flight_seconds())
  claim @phase() == old @phase()
  claim @cutouts_owed() == old @cutouts_owed()

  if @can_pause() and edit @toss is some(toss) { toss.paused_at = toss.flight_seconds() }
}

// Moves a paused object along its flight, which ends at the hand and at the cushions.
pub fn Sitting.step(edit self, step: Step) {
  claim if old @toss is some(toss) and toss.paused_at is some(from) {
    wanted = if step == :forward { from + 0.05 } else { from - 0.05 }
    identical(@paused_at(), some(wanted.clamp(0.0, toss.flight.throw.seconds_to_land())))
  } else {
    identical(self, old self)
  }

  // No step gets past the beam without the flash, or sets it off early.
  claim if old @phase() == :flying and @toss is some(toss) and toss.paused_at is some(to) {
    throw = toss.flight.throw
    @flashes.has(@throws.size) == (throw.passage() == :through and to >= throw.seconds_to_beam())
  }

  claim @cutouts_owed() == old @cutouts_owed()

  throw = @toss?.flight.throw else return
  from = @paused_at() else return
  wanted = if step == :forward { from + step_seconds } else { from - step_seconds }
  to = wanted.clamp(0.0, throw.seconds_to_land())

  // The flash catches the object in the beam, and then lets it go to where the step ends.
  if @phase() == :flying and throw.passage() == :through and to >= throw.seconds_to_beam() {
    @end_phase()
  }

  if @phase() == :flashing { @end_phase() }
  if edit @toss is some(toss) {
    toss.seconds = toss.seconds_at(to)
    toss.paused_at = to
  }
}

pub fn Sitting.go_on(edit self) {
  claim not @is_paused() and @phase() == old @phase()
  claim @cutouts_owed() == old @cutouts_owed()

  if edit @toss is some(toss) { toss.paused_at = none }
}

// Skips to the result of the throw that's under way, if there is one.
pub fn Sitting.finish(edit self) {
  claim @phase() == :finished
  claim @cutouts.size == old @cutouts_owed()

  while @phase() != :finished {
    invariant @cutouts_owed() == old @cutouts_owed()

    @end_phase()
  }
}

fn Sitting.end_phase(edit self) {
  toss = @toss else return
  next = toss.next_phase()
  if next == :flashing {
    @flashes.push(@throws.size)
    @pending = @target.cutout(toss.flight.throw)
  }

  if next == :finished and @pending.take() is some(cutout) { @cutouts.push(cutout) }
  @toss = Toss { flight: toss.flight, phase: next }
}

// From the flash on, the shadow on the screen is the one that's cut out and scored.
pub proof fn frozen_shadow_is_cut_out(sitting: Sitting) {
  claim if sitting.toss is some(toss) and sitting.pending is some(cutout) {
    shadow = shadows.cast(sitting.target.object.body(), toss.shadow_pose())
    identical(cutout.outline, Outline.around(shadow.silhouette()))
      and identical(cutout.place, shadow.balance_point())
      and cutout.score == likeness(shadow.silhouette(), sitting.target.silhouette)
  }
}
