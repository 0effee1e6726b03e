// Whether a throw can be seen all the way from the hand to the cushions.
import test_tabs { BoundingBox, BrowserTab, css }
import ../measuring { is_within_sides, place_of }
import ../playing { open_phone, open_quietly }
import ../rules/bodies { body_radius }
import ../rules/dials { Dial }
import ../rules/objects { Object }
import ../rules/throws { Throw }

with test_tabs

fn open_window(width: Int, height: Int) -> BrowserTab {
  tab = if width < 1280 { open_phone(width, height) } else { open_quietly() }
  tab.set_frame_rate(10)
  tab
}

fn each_window() -> BrowserTab {
  (width, height) = each((390, 800), (667, 375), (1280, 800))
  open_window(width, height)
}

// Whether this is within a paused room's sides, and clear of the three buttons and the time.
fn is_uncovered_in_room(tab: BrowserTab, box: BoundingBox) -> Bool {
  covers = tab.bounding_boxes(css(".playback > *"))
  is_within_sides(box, place_of(tab, ".room"))
    and covers.size == 4
    and not covers.any(cover => cover.overlaps(box))
}

test "a long, low throw, the opening one and a high one are in sight at every step" {
  set_time_limit(120s)
  tab = each_window()
  (height, reach, steps, landed, verdict) = each(
    (60, 600, 17, "0.83", "overlap"),
    (110, 560, 22, "1.05", "34% overlap"),
    (260, 600, 31, "1.53", "over the beam"),
  )

  tab.type("Height", "{height}")
  tab.type("Reach", "{reach}")
  for key in ["t", "p", ","] { tab.press(key) }
  expect tab.texts(css(".flown")) == ["Paused at 0.00 s"]
  for _ in 0..=steps {
    expect is_uncovered_in_room(tab, tab.bounding_box(css(".object")))
    tab.press(".")
  }

  expect tab.texts(css(".flown")) == ["Paused at {landed} s"]
  tab.press("t")
  expect tab.has_text(css(".verdict"), verdict)
}

// The farthest that a ball of body_radius can appear to reach, along either axis, when its center
// is at this coordinate. It's seen from the lamp, 5 m away.
fn far_edge(center: F64) -> F64 {
  5.0 * ((center / 5.0).atan() + (body_radius / center.hypot(5.0)).asin()).tan()
}

test "every object fits in that ball, however it's turned" {
  for object in Object.all {
    corners = object.body().parts.flat_map(part => part.corners)
    expect corners.all(corner => corner.length() < body_radius + 1e-9)
  }
}

// A box round all that any legal throw covers, from the hand to the cushions.
fn airspace(tab: BrowserTab) -> BoundingBox {
  var left = 0.0, right = 0.0, top = 0.0, bottom = 0.0
  for height in Dial.height.low..=Dial.height.high {
    for reach in Dial.reach.low..=Dial.reach.high {
      throw = Throw { height, reach }
      for at in [throw.position(0.0), throw.peak(), throw.position(throw.seconds_to_land())] {
        left = max(left, far_edge(-at.x))
        right = max(right, far_edge(at.x))
        top = max(top, far_edge(at.y))
        bottom = max(bottom, far_edge(-at.y))
      }
    }
  }

  // The gate is 2 m tall, and its middle is the room's origin.
  gate = tab.bounding_box(css(".gate"))
  meter = gate.height / 2.0
  BoundingBox {
    x: gate.x + gate.width / 2.0 - left * meter,
    y: gate.y + gate.height / 2.0 - top * meter,
    width: (left + right) * meter,
    height: (top + bottom) * meter,
  }
}

test "every legal throw of every object is in sight, with a large light and profile" {
  set_time_limit(120s)
  (width, height, least_light, profile) =
    each((390, 800, 106.0, 87.5), (667, 375, 87.0, 71.9), (1280, 800, 234.0, 177.6))

  tab = open_window(width, height)
  air = airspace(tab)
  for key in ["t", "p"] { tab.press(key) }
  expect is_uncovered_in_room(tab, air) and air.y >= tab.bounding_box(css(".room")).y
  expect tab.bounding_box(css(".glare")).width >= least_light
  expect tab.bounding_box(css(".profile")).width.is_near(profile, 0.5)
}
