// The keyboard's own rules. test/keyboards.mjs has the other layouts.
import test_tabs { css, open_tab, wait }
import ./helpers {
  hold, is_recording, is_sounding, open_at, record_a_strike, set_bend, settings, take_list, text_of,
}
import ./speaker { Audio }

with test_tabs, Audio = helpers.Muted {}

test "holding S down strikes only once" {
  tab = open_tab("/")
  tab.key_down("s")
  wait(1s)
  tab.key_repeat("s")
  expect text_of(tab, ".alive dd") == "1.0 s"
}

test "Space bows, and doesn't press the button that was clicked last" {
  tab = open_tab("/")
  tab.click("Guide my bow")
  hold(tab, "space", 1s)
  expect is_sounding(tab) and tab.attribute("Guide my bow", "aria-pressed") == "true"
}

test "keys with Ctrl, Alt or ⌘ are left to the browser" {
  tab = open_tab("/")
  modifier = each("ctrl", "alt", "meta")
  for key in ["s", "1"] { tab.press("{modifier}+{key}") }
  expect not is_sounding(tab) and tab.is_visible("Save to pad 1")
}

test "letting go of ⌘ lets go of every key" {
  tab = open_at(10)
  for key in ["space", "w"] { tab.key_down(key) }
  expect tab.count(css(".keys [aria-pressed=true]")) == 2
  hold(tab, "meta", 100ms)
  expect tab.count(css(".keys [aria-pressed=true]")) == 0
}

test "with Shift down, S strikes, E eases and R records" {
  tab = open_at(10)
  set_bend(tab, 215, 700)
  tab.press("ctrl+shift+s")
  expect not is_sounding(tab)
  tab.press("shift+s")
  expect is_sounding(tab)
  tab.press("shift+e")
  expect settings(tab) == "19.9° | 70.8%"
  tab.press("shift+r")
  expect is_recording(tab)
  wait(1s)
  tab.press("shift+r")
  expect not is_recording(tab) and take_list(tab) == "Take 1 | 0:01"
}

test "Shift with Escape is left to the browser" {
  tab = open_at(10)
  for key in ["r", "s", "shift+escape"] { tab.press(key) }
  wait(1s)
  expect is_recording(tab)
  tab.press("escape")
  expect not is_recording(tab) and take_list(tab) == "Take 1 | 0:01"
}

test "capitals in a take's name only type" {
  tab = open_at(10)
  record_a_strike(tab)
  tab.reload()
  tab.click("Rename Take 1")
  for key in ["shift+s", "shift+e", "shift+r", "enter"] { tab.press(key) }
  expect take_list(tab) == "SER | 0:01" and settings(tab) == "20.0° | 70.0%"
  expect not is_sounding(tab) and not is_recording(tab)
}

test "in the help, Space presses a button as usual" {
  tab = open_tab("/")
  tab.click("How does a saw sing?")
  tab.press_in("Back to the saw", "space")
  expect not tab.is_visible("Back to the saw")
}
