import test_tabs { becomes_true, css, open_tab, wait }
import ../measuring { is_same_place, place_of }
import ../playing { open_quietly }
import ../rules/geometry { Point }
import ../watching { each_scene, is_same_moment, points_of }

with test_tabs

test "the shadow follows the object in every frame, and then stays as it was in the beam" {
  set_time_limit(120s)
  scene = each_scene()
  tab = scene.tab
  tab.click("Throw")
  var moving_frames = 0, frozen_frames = 0
  while tab.count(css(".shadow")) == 1 {
    expect moving_frames + frozen_frames < 100
    shown = scene.moment_of_shadow() else panic("the shadow isn't one that this flight casts")
    if tab.count(css(".shadow.frozen")) == 0 {
      expect frozen_frames == 0 and is_same_moment(scene.moment_of_solid(".object"), shown)
      moving_frames += 1
    } else {
      expect is_same_moment(shown, scene.flight.throw.seconds_to_beam())
      frozen_frames += 1
    }

    // The dials have no hold on a throw that has left the hand.
    if moving_frames == 3 { tab.type("Spin", "0") }
    wait(100ms)
  }

  expect moving_frames >= 5 and frozen_frames >= 5
}

test "the scissors go forward round the very shape that's then lifted out" {
  tab = open_quietly()
  tab.set_frame_rate(10)
  tab.click("Throw")
  expect becomes_true(5s, () => tab.count(css(".scissors")) == 1)
  var cuts = List<List<Point>>()
  while tab.count(css(".scissors")) == 1 {
    expect cuts.size < 100
    cuts.push(points_of(tab, ".cut"))
    wait(100ms)
  }

  hole = points_of(tab, ".hole")

  // A cut's last point is part of the way along a snip.
  expect cuts.all(cut => cut[..cut.size - 1] == hole[..cut.size - 1])
  sizes = cuts.map(cut => cut.size)
  expect sizes == sizes.sorted() and sizes[0] == 2 and sizes[sizes.size - 1] > hole.size * 3 / 4
}

test "a throw sets off a flash, which freezes the shadow" {
  tab = open_tab("/")
  expect tab.count(css(".shadow")) == 0
  tab.click("Throw")
  wait(1s)
  expect tab.count(css(".shadow")) == 1 and tab.count(css(".flash")) == 0
  wait(300ms)
  expect tab.count(css(".flash")) == 1
  frozen = tab.attribute(css(".shadow.frozen"), "d")
  wait(1s)
  expect tab.count(css(".flash")) == 0
  expect tab.attribute(css(".shadow.frozen"), "d") == frozen
}

test "while the flash holds, the shadow's edge is traced where it lies, in the cutout's shape" {
  tab = open_quietly()
  tab.type("Height", "150")
  tab.click("Throw")
  expect becomes_true(3s, () => tab.count(css(".flash")) == 1)
  expect is_same_place(place_of(tab, ".bright-line"), place_of(tab, ".shadow.frozen"))
  edge = tab.attribute(css(".bright-line"), "d")
  tab.click("Skip ahead")
  expect tab.attribute(css(".cutout"), "d") == edge
}

test "scissors cut the shadow out, and it's scored once it lies on the profile" {
  tab = open_tab("/")
  tab.click("Throw")
  wait(3s)
  expect tab.count(css(".scissors")) == 1 and tab.count(css(".cutout")) == 0
  wait(900ms)
  expect tab.count(css(".scissors")) == 0 and tab.count(css(".score")) == 0
  hole = tab.attribute(css(".hole"), "d")
  wait(1s)
  expect tab.attribute(css(".cutout"), "d") == hole
  expect tab.texts(css(".verdict p"))
    == ["34% overlap", "Somebody else entirely. Next star at 75%."]
  expect tab.texts(css(".seal text")) == ["34%"]
}
