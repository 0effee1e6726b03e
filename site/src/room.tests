// Whether a throw can be seen all the way from the hand to the cushions.
import test_tabs { BoundingBox, BrowserTab, css }
import ./playing { open_phone, open_quietly }

with test_tabs

fn open_window(width: Int, height: Int) -> BrowserTab {
  tab = if width < 1280 { open_phone(width, height) } else { open_quietly() }
  tab.set_frame_rate(10)
  tab
}

fn each_window() -> BrowserTab {
  (width, height) = each((390, 800), (667, 375), (1280, 800))
  open_window(width, height)
}

// Whether this is within a paused room's sides, and clear of the three buttons and the time.
fn is_in_sight(tab: BrowserTab, box: BoundingBox) -> Bool {
  room = tab.bounding_box(css(".room"))
  covers = tab.bounding_boxes(css(".playback > *"))
  box.x >= room.x
    and box.x + box.width <= room.x + room.width
    and covers.size == 4
    and not covers.any(cover => cover.overlaps(box))
}

test "a long, low throw, the opening one and a high one are in sight at every step" {
  set_time_limit(120s)
  tab = each_window()
  (height, reach, steps, landed, verdict) = each(
    (60, 600, 17, "0.83", "overlap"),
    (110, 560, 22, "1.05", "34% overlap"),
    (260, 600, 31, "1.53", "over the beam"),
  )

  tab.type("Height", "{height}")
  tab.type("Reach", "{reach}")
  for key in ["t", "p", ","] { tab.press(key) }
  expect tab.texts(css(".flown")) == ["Paused at 0.00 s"]
  for _ in 0..=steps {
    expect is_in_sight(tab, tab.bounding_box(css(".object")))
    tab.press(".")
  }

  expect tab.texts(css(".flown")) == ["Paused at {landed} s"]
  tab.press("t")
  expect tab.has_text(css(".verdict"), verdict)
}
