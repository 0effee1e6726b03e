// The cutter's profiles and the player's cutouts, which are both made by the same lamp.
import ./flights { Flight }
import ./geometry { Point }
import ./objects { Object }
import ./outlines { Outline }
import ./shadows { Shadow }
import ./silhouettes { Percent, Silhouette, likeness }
import ./throws { Throw }

// The shadow at the instant when the object's center crosses the beam.
pub fn flash(object: Object, throw: Throw) -> Shadow {
  body = object.body()
  shadows.cast(body, Flight(body, throw).pose_at_beam())
}

pub type Target {
  pub readonly object: Object,
  pub readonly throw: Throw,
  pub readonly silhouette: Silhouette,
  pub readonly outline: Outline,
}
  // Each target is the shadow from a recorded legal throw, and that's the shape that is shown.
  claim @throw.passage() == :through
  claim @silhouette == flash(@object, @throw).silhouette()
  claim identical(@outline, Outline.around(@silhouette))

pub fn Target.record(object: Object, throw: Throw) -> Target? {
  claim (result is none) == (throw.passage() != :through)
  claim if result is some(target) { target.object == object and target.throw == throw }

  if throw.passage() != :through { return none }
  silhouette = flash(object, throw).silhouette()
  Target { object, throw, outline: Outline.around(silhouette), silhouette }
}

// `place` is where on the screen it was cut from.
pub data Cutout { throw: Throw, outline: Outline, place: Point, score: Percent }

pub fn Target.cutout(self, throw: Throw) -> Cutout? {
  spec shape = flash(@object, throw).silhouette()
  claim (result is none) == (throw.passage() != :through)
  claim if result is some(cutout) {
    cutout.throw == throw
      and cutout.score == likeness(shape, @silhouette)
      and identical(cutout.outline, Outline.around(shape))
      and identical(cutout.place, flash(@object, throw).balance_point())
  }

  if throw.passage() != :through { return none }
  shadow = flash(@object, throw)
  silhouette = shadow.silhouette()
  Cutout {
    throw,
    outline: Outline.around(silhouette),
    place: shadow.balance_point(),
    score: likeness(silhouette, @silhouette),
  }
}

pub fn Target.score(self, throw: Throw) -> Percent? { @cutout(throw)?.score }

// Nobody is set a profile that can't be matched, so long as it isn't blank.
pub proof fn every_target_can_be_matched(target: Target) {
  require target.silhouette.cells.has(true)
  claim if target.score(target.throw) returns score { score == 100 }
}

// However differently two throws tumbled, they do equally well if their shadows have one shape.
pub proof fn same_shadow_same_score(target: Target, first: Throw, second: Throw) {
  require first.passage() == :through and second.passage() == :through
  require flash(target.object, first).silhouette() == flash(target.object, second).silhouette()
  claim target.score(first) == target.score(second)
}
