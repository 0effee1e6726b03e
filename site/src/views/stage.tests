import test_tabs { css, wait }
import ../rules/throws { Throw }
import ../watching { Scene, each_scene, is_same_moment }

with test_tabs

// Throws, and gives the moment that each frame shows until the object is back in the hand.
fn watch_object(scene: Scene) -> List<F64> {
  var moments = List<F64>()
  scene.tab.click("Throw")
  while scene.tab.count(css(".object.held")) == 0 {
    expect moments.size < 100
    moments.push(scene.moment_of_solid(".object") else panic("the object has left its flight"))
    wait(100ms)
  }

  moments
}

test "the object flies from the hand, waits in the beam, and goes on to the cushions" {
  set_time_limit(120s)
  scene = each_scene()
  moments = watch_object(scene)
  (at_beam, landed) = (scene.flight.throw.seconds_to_beam(), scene.flight.throw.seconds_to_land())
  expect moments == moments.sorted()
  expect is_same_moment(moments.first(), 0.0) and is_same_moment(moments.last(), landed)
  expect moments.count(moment => 0.01 < moment < at_beam - 0.01) >= 3
  expect moments.count(moment => is_same_moment(moment, at_beam)) >= 3
  expect moments.count(moment => at_beam + 0.01 < moment < landed - 0.01) >= 3
  expect is_same_moment(scene.moment_of_solid(".object"), 0.0)
}

test "an object that misses the beam doesn't stop until it has landed" {
  scene = Scene("The High Kick", :boot, Throw { height: 260 })
  moments = watch_object(scene)
  landed = scene.flight.throw.seconds_to_land()
  for i in 1..moments.size {
    expect moments[i] > moments[i - 1] or is_same_moment(moments[i], landed)
  }

  expect is_same_moment(moments.first(), 0.0) and is_same_moment(moments.last(), landed)
}
