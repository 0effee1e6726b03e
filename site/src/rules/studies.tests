import ./commissions { book }

fn after_throwing(throws: [Throw], best: Throw? = none) -> Sitting {
  var sitting = Sitting(book[0].target(), best: best)
  for throw in throws {
    expect sitting.launch(throw)
    sitting.finish()
  }

  sitting
}

test "winding moves only the spin, and stops at its ends" {
  throw = Throw { height: 140, reach: 480, swing: 40, tilt: -9, spin: 3 }
  var study = Study(after_throwing([throw]).cutouts[0])
  expect study.trial == throw
  for (wanted, spin) in [(-36, -36), (121, 120), (-121, -120)] {
    study.wind(wanted)
    expect study.trial == Throw { ..throw, spin }
  }
}

test "only spins with this very arc and axis are marked and scored, a recalled one among them" {
  others = [
    Throw { height: 111, spin: 1 }, Throw { reach: 559, spin: 2 }, Throw { swing: 1, spin: 3 },
    Throw { tilt: 1, spin: 4 }, Throw { height: 260, spin: 5 },
  ]

  sitting =
    after_throwing([Throw {}, Throw { spin: -35 }, Throw {}] + others, best: Throw { spin: -33 })
  var study = Study(sitting.cutouts[1])
  expect study.marks(sitting) == [-35, -33, 20]
  var scores = List<(Int, Percent)>()
  for spin in -120..=120 {
    study.wind(spin)
    if study.score(sitting) is some(score) { scores.push((spin, score)) }
  }

  expect scores == [(-35, 89), (-33, 73), (20, 34)]
}

test "throwing a trial gives the pose and the outline that were shown" {
  commission = book[each(0, 7, 11)]
  var sitting = Sitting(commission.target(), best: each(commission.throw, Throw { height: 208 }))
  var study = Study(sitting.cutouts[0])
  study.wind(each(-120, -26, 0, 120))
  shown = study.preview(sitting)
  expect sitting.launch(study.trial)
  sitting.advance(60)
  expect sitting.phase() == :flashing and sitting.toss?.pose() == shown.pose
  sitting.finish()
  expect sitting.cutouts[1].outline == shown.outline
}
