import test_tabs { becomes_true, css, wait }
import ../measuring { is_same_place, place_of }
import ../playing { choose, copy_the_cutter, open_quietly, throw_and_skip }

with test_tabs

test "a perfect cutout lands exactly on the profile, whatever its size" {
  tab = open_quietly()
  choose(tab, each("The Llama", "The Garden Gnome"))
  copy_the_cutter(tab)
  throw_and_skip(tab)
  expect is_same_place(place_of(tab, ".cutout"), place_of(tab, ".profile"))
}

test "a cutout is cut where the shadow froze, and sets off from the hole that it leaves" {
  set_time_limit(120s)
  (width, height) = each((390, 800), (1280, 800), (667, 375), (520, 520))
  tab = open_quietly()
  tab.resize(width, height)
  tab.type("Height", "150")
  tab.click("Throw")
  wait(2s)
  shadow = place_of(tab, ".shadow.frozen")
  expect becomes_true(4s, () => tab.count(css(".hole")) == 1)
  expect is_same_place(place_of(tab, ".hole"), shadow)
  expect is_same_place(place_of(tab, ".cutout"), place_of(tab, ".hole"))
}
