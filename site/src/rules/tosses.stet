// One throw as it plays out. In each phase the object flies as far as that phase takes it, and then
// stands still for as long as the phase asks.
import ./flights { Flight }
import ./geometry { Pose }

// A flight is shown this many times slower than life.
const slow_motion = 2.4

// These are all as the player sees them. The fall from the beam takes the same time for any throw.
pub const flash_seconds = 0.55
const fall_seconds = 0.45
pub const cutting_seconds = 1.4
const laying_seconds = 0.6
const miss_rest_seconds = 0.4

// A paused throw is stepped along its flight by this much.
pub const step_seconds = 0.05

pub type Step = back | forward

pub type Phase =
  | flying     // To the beam. A miss flies on to the cushions, rests there and is finished.
  | flashing   // It stands in the beam.
  | flying_on  // To the cushions, from the beam or from wherever it has been stepped to since.
  | cutting
  | laying
  | finished

pub type Toss {
  pub readonly flight: Flight,
  pub readonly phase: Phase = :flying,
  // Where the object is, in the flight's own seconds: from 0 in the hand to its landing.
  pub readonly flown: F64 = 0.0,
  // How long it has stood still in this phase, in the player's seconds. A pause doesn't count.
  stood: F64 = 0.0,
  pub readonly is_paused: Bool = false,
}
  // The flash holds the object exactly in the beam.
  claim if @phase == :flashing { identical(@flown, @flight.throw.seconds_to_beam()) }
  // A throw is never paused once the scissors start.
  claim if @is_paused { @phase is :flying | :flashing | :flying_on }

pub fn Toss.new(take flight: Flight) -> Toss { Toss { flight } }

fn Toss.meets_beam(self) -> Bool { @flight.throw.passage() == :through }

fn Toss.next_phase(self) -> Phase {
  match @phase {
    :flying => if @meets_beam() { :flashing } else { :finished }
    :flashing => :flying_on
    :flying_on => :cutting
    :cutting => :laying
    :laying | :finished => :finished
  }
}

// The moment of the flight that this phase takes the object to.
fn Toss.destination(self) -> F64 {
  is_at_beam = @phase == :flashing or (@phase == :flying and @meets_beam())
  if is_at_beam { @flight.throw.seconds_to_beam() } else { @flight.throw.seconds_to_land() }
}

// How long the object then stands there.
fn Toss.standing_seconds(self) -> F64 {
  match @phase {
    :flying => if @meets_beam() { 0.0 } else { miss_rest_seconds }
    :flashing => flash_seconds
    :flying_on => 0.0
    :cutting => cutting_seconds
    :laying => laying_seconds
    :finished => F64.infinity()
  }
}

// Lets the player's time pass, and says whether the phase is over.
pub fn Toss.advance(edit self, seconds: F64) -> Bool {
  if @is_paused { return false }
  (at_beam, landed) = (@flight.throw.seconds_to_beam(), @flight.throw.seconds_to_land())
  var spare = seconds
  if @phase == :flying { fly(edit @flown, edit spare, @destination(), slow_motion) }
  if @phase == :flying_on {
    fly(edit @flown, edit spare, at_beam, slow_motion)
    fly(edit @flown, edit spare, landed, fall_seconds / (landed - at_beam))
  }

  @stood += spare
  @flown >= @destination() and @stood >= @standing_seconds()
}

// Spends spare time on flying as far as `to`, `slowness` times slower than life.
fn fly(edit flown: F64, edit spare: F64, to: F64, slowness: F64) {
  if flown >= to { return }
  needed = (to - flown) * slowness
  flown = if spare < needed { min(flown + spare / slowness, to) } else { to }
  spare = max(spare - needed, 0.0)
}

// The next phase starts unpaused, from where this one takes the object.
pub fn Toss.end_phase(edit self) {
  @flown = @destination()
  @phase = @next_phase()
  @stood = 0.0
  @is_paused = false
}

// How far the cutting or the laying has got, from 0 to 1.
pub fn Toss.progress(self) -> F64 {
  if @phase is :cutting | :laying { @stood / @standing_seconds() } else { 0.0 }
}

// It can be paused from the hand until it reaches the cushions.
pub fn Toss.can_pause(self) -> Bool {
  not @is_paused
    and @phase is :flying | :flashing | :flying_on
    and @flown < @flight.throw.seconds_to_land()
}

pub fn Toss.pause(edit self) {
  if @can_pause() { @is_paused = true }
}

pub fn Toss.go_on(edit self) { @is_paused = false }

// The moment of the flight that a step leads to. Steps stop at the hand and at the cushions.
pub fn Toss.step_end(self, step: Step) -> F64 {
  wanted = if step == :forward { @flown + step_seconds } else { @flown - step_seconds }
  wanted.clamp(0.0, @flight.throw.seconds_to_land())
}

pub fn Toss.is_flash_due_by(self, moment: F64) -> Bool {
  @phase == :flying and @meets_beam() and moment >= @flight.throw.seconds_to_beam()
}

// Holds the object at another moment of its flight. A flash that's lit goes out.
pub fn Toss.pause_at(edit self, moment: F64) {
  require @phase is :flying | :flashing | :flying_on

  if @phase == :flashing { @end_phase() }
  @flown = moment
  @is_paused = true
}

pub fn Toss.pose(self) -> Pose {
  claim identical(result, @flight.pose(@flown))
  claim if @phase == :flashing { identical(result, @flight.pose_at_beam()) }

  @flight.pose(@flown)
}

// The shadow follows the object until the flash, which fixes it to the paper.
pub fn Toss.shadow_pose(self) -> Pose {
  claim if @phase is :flying | :flashing { identical(result, @pose()) }

  if @phase == :flying { @pose() } else { @flight.pose_at_beam() }
}
