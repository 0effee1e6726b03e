import test_tabs { css }
import ../playing { open_quietly, standings, throw_with_spin }

with test_tabs

test "the album keeps the best throw, and a reload goes on to the first unmatched profile" {
  tab = open_quietly()
  expect tab.texts(css(".tally")) == ["0 of 36 stars"]
  throw_with_spin(tab, -35)
  (profile, best) = (tab.attribute(css(".profile"), "d"), tab.attribute(css(".cutout"), "d"))
  throw_with_spin(tab, 20)
  tab.reload()
  expect tab.texts(css(".caption")) == ["The Last Drop"]
  expect tab.texts(css(".tally")) == ["2 of 36 stars"]
  tab.click("Album")
  expect standings(tab) == ["89%"] + List<Text>.filled(11, "Not tried")
  expect tab.attribute(css(".gallery .stars"), "aria-label") == "2 stars"
  expect tab.count(css(".gallery .won")) == 2
  expect tab.attribute(css(".gallery li:first-child .black"), "d") == profile
  expect tab.attribute(css(".gallery .red"), "d") == best
}
