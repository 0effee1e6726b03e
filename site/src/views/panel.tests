import test_tabs { css }
import ../playing { dial_values, open_quietly }

with test_tabs

test "a double click in the album doesn't move the slider beneath it" {
  (title, x) = each(("The Windfall Plum", 120.0), ("The Cold Shoulder", 77.0))
  tab = open_quietly()
  tab.resize(390, 800)
  tab.click("Album")
  tab.point_at(css(".entry", showing: title), x, 190)
  tab.double_click(css(".entry", showing: title))
  expect tab.texts(css(".caption")) == [title] and dial_values(tab) == "110 560 0 0 20"
}
