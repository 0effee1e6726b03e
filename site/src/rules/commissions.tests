import ./flights { Flight }
import ./grades { stars }

test "every commission is matched by its own throw, and not by the opening one" {
  commission = book[each(0..book.size)]
  target = commission.target()
  expect target.score(commission.throw) == 100
  expect target.score(Throw {}).map(stars) == 0
}

test "the last three commissions flip on their way to the beam" {
  expect book[9..].all(last => Flight(last.object.body(), last.throw).flips_before_beam())
}
