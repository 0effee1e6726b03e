import test_tabs { css, open_tab }
import ./playing { hold_key, open_quietly, throw_with_spin }

with test_tabs

test "clicking about at random breaks nothing" {
  set_time_limit(120s)
  tab = open_quietly()
  always(() => tab.count(css(".cutout")) <= 1, () => tab.run_random_steps(60))
}

test "the sound stays off once it's turned off" {
  tab = open_tab("/")
  expect tab.attribute("Sound", "aria-pressed") == "true"
  tab.click("Sound")
  tab.reload()
  expect tab.attribute("Sound", "aria-pressed") == "false"
}

test "the keys do what the help says" {
  tab = open_tab("/")
  tab.press("?")
  expect tab.is_visible("Throw, or skip ahead") and tab.is_visible("Pause, or go on")
  expect tab.has_text(css("dialog"), "move it 0.05 s along its flight")
  tab.press("t")
  tab.press("escape")
  expect tab.is_visible("Throw")
  tab.press("h")
  expect tab.is_visible("Copy the arc and axis")
  tab.press_in("Spin", "t")
  expect tab.is_visible("Up it goes…")
  for key in ["p", ".", ".", ","] { tab.press(key) }
  expect tab.texts(css(".flown")) == ["Paused at 0.05 s"]
  tab.press("t")
  expect tab.texts(css(".score")) == ["34% overlap"]
  tab.press("a")
  expect tab.is_visible("Invite a stranger")
}

test "a held key throws once, and takes one hint" {
  tab = open_quietly()
  for key in ["h", "t"] { hold_key(tab, key) }
  expect tab.is_visible("Copy the arc and axis") and tab.is_visible("Up it goes…")
}

// The buttons that nudge a dial are left out, since each of their clicks is meant to count.
test "a double click on any of the bench's buttons does just what one click does" {
  set_time_limit(120s)
  buttons = css(".bench button:not(.dial button)")
  place = each(0..7)
  screens = [false, true].map(is_double => {
    tab = open_tab("/", browser: "{is_double}")
    tab.click("Sound")
    throw_with_spin(tab, -36)
    expect tab.count(buttons) == 7
    button = css(".bench button", text: tab.texts(buttons)[place])
    if is_double { tab.double_click(button) } else { tab.click(button) }
    tab.screen()
  })

  expect screens[0] == screens[1]
}
