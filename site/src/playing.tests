// Steps that the page's tests share.
import test_tabs { BrowserTab, css, open_blank_tab, open_tab }
import ./rules/dials { Dial }

// With the sound off, a test can stay in the simulated browser, which is much quicker.
pub fn open_quietly() -> BrowserTab {
  tab = open_tab("/")
  tab.store(:local, "sound", "false")
  tab
}

pub fn open_phone(width: Int, height: Int) -> BrowserTab {
  tab = open_blank_tab()
  tab.add_touch_screen()
  tab.resize(width, height)
  tab.visit("/")
  tab
}

pub fn throw_with_spin(tab: BrowserTab, spin: Int) {
  tab.type("Spin", "{spin}")
  tab.click("Throw")
  tab.click("Skip ahead")
}

pub fn choose(tab: BrowserTab, title: Str) {
  tab.click("Album")
  tab.click(css(".title", text: title))
}

pub fn copy_the_cutter(tab: BrowserTab) {
  tab.click("Show me the pose")
  tab.click("Copy the arc and axis")
  tab.click("Copy the whole throw")
}

// Height, Reach, Swing, Tilt and Spin.
pub fn dial_values(tab: BrowserTab) -> Text {
  Dial.all.map(dial => tab.value(dial.label)).join(" ")
}
