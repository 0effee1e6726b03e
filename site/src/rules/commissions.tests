import ./flights { Flight }
import ./shadows { light_radius }
import ./targets { flash }

test "every commission is matched by its own throw, and not by the opening one" {
  commission = book[each(0..book.size)]
  target = commission.target()
  expect target.score(commission.throw) == 100
  expect target.score(Throw {}).map(stars) == 0
}

test "the last three commissions flip on their way to the beam" {
  expect book[9..].all(last => Flight(last.object.body(), last.throw).flips_before_beam())
}

test "a stranger is matched by its own throw, and not by the opening one" (number: u32) {
  set_time_limit(120s)
  commission = stranger(number)
  target = commission.target()
  expect target.score(commission.throw) == 100
  expect target.score(Throw {}) is some(score) and score < 75

  // The edge of the light takes nothing off it.
  shadow = flash(commission.object, commission.throw)
  expect shadow.patches.all(patch => patch.all(corner => corner.length() < light_radius))
}
