import test_tabs { css, open_tab, wait }

with test_tabs

test "a throw sets off a flash, which freezes the shadow" {
  tab = open_tab("/")
  expect tab.count(css(".shadow")) == 0
  tab.click("Throw")
  wait(1s)
  expect tab.count(css(".shadow")) == 1 and tab.count(css(".flash")) == 0
  wait(300ms)
  expect tab.count(css(".flash")) == 1
  frozen = tab.attribute(css(".shadow.frozen"), "d")
  wait(1s)
  expect tab.count(css(".flash")) == 0
  expect tab.attribute(css(".shadow.frozen"), "d") == frozen
}
