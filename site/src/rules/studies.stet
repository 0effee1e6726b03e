// A study tries other spins with a cutout's arc and axis, and throws none of them.
import ./dials { Dial }
import ./flights { Flight }
import ./geometry { Pose }
import ./outlines { Outline }
import ./silhouettes { Percent }
import ./sittings { Sitting }
import ./targets { Cutout, flash }
import ./throws { Spin, Throw }

pub type Study { pub readonly trial: Throw }
  // Nothing but the spin ever changes.
  claim every method { @trial == Throw { ..old @trial, spin: @trial.spin } }

pub fn Study.new(cutout: Cutout) -> Study {
  claim result.trial == cutout.throw

  Study { trial: cutout.throw }
}

// The trial spin stops at the ends of the Spin dial.
pub fn Study.wind(edit self, spin: Int) {
  claim @trial.spin == min(max(spin, -120), 120)

  // No spin can cost a trial its flash.
  claim @trial.passage() == old @trial.passage()

  Dial.spin.set(edit @trial, spin)
}

// What the flash would catch. No score is worked out, so none can be given away.
pub data Preview { pose: Pose, outline: Outline }

pub fn Study.preview(self, sitting: Sitting) -> Preview {
  object = sitting.target.object
  Preview {
    pose: Flight(object.body(), @trial).pose_at_beam(),
    outline: Outline.around(flash(object, @trial).silhouette()),
  }
}

// The spins that have been thrown with this very arc and axis, each once and in order.
pub fn Study.marks(self, sitting: Sitting) -> List<Int> {
  claim every spin: Spin {
    result.has(spin) == any cutout in sitting.cutouts { cutout.throw == Throw { ..@trial, spin } }
  }

  var spins = List<Int>()
  for spin in Dial.spin.low..=Dial.spin.high {
    if sitting.cutouts.any(cutout => cutout.throw == Throw { ..@trial, spin }) { spins.push(spin) }
  }

  spins
}

// Only a trial that has been thrown has a score, and it's what that throw earns.
pub fn Study.score(self, sitting: Sitting) -> Percent? {
  claim (result is none) == every cutout in sitting.cutouts { cutout.throw != @trial }
  claim result is none or result == sitting.target.score(@trial)

  sitting.cutouts.first_where(cutout => cutout.throw == @trial)?.score
}

// Whenever a trial is thrown at the same target, the flash holds the pose that the study showed,
// and the cutout has the outline that it showed.
pub proof fn study_never_lies(study: Study, studied: Sitting, later: Sitting) {
  require identical(later.target, studied.target)

  spec shown = study.preview(studied)
  claim if later.toss is some(toss)
      and toss.flight.throw == study.trial
      and toss.phase == :flashing {
    identical(toss.pose(), shown.pose)
  }

  claim every cutout in later.cutouts {
    if cutout.throw == study.trial { identical(cutout.outline, shown.outline) }
  }
}
