import test_tabs { BrowserTab, css, open_tab, wait }
import ../helpers {
  center_of, hide_and_show, hold, is_bowing, is_recording, is_sounding, open_at, points_of,
  record_a_strike, set_bend, settings, take_list, text_of,
}
import ../speaker { Audio }

with test_tabs, Audio = helpers.Muted {}

fn gap_to_spot(tab: BrowserTab) -> F64 {
  (center_of(tab, ".contact") - center_of(tab, ".spot .mark")).length()
}

test "the bow starts on the spot, so Space alone makes the saw sing" {
  tab = open_tab("/")
  expect not is_sounding(tab) and gap_to_spot(tab) < 1e-6
  tab.key_down("space")
  wait(2s)
  expect text_of(tab, ".alive dd") == "2.0 s" and tab.has_text(css(".advice"), "It sings")
  tab.key_up("space")
  expect not is_bowing(tab) and tab.has_text(css(".advice"), "still ringing")
}

test "when the spot runs off, the advice says which way to chase it" {
  tab = open_tab("/")
  tab.key_down("space")
  set_bend(tab, 440, 350)
  wait(2s)
  expect not is_sounding(tab) and tab.is_visible("Scraping! Slide the bow toward the tip.")
  hold(tab, each("right", "d"), 500ms)
  expect gap_to_spot(tab) < 15.0 and is_sounding(tab)
  expect tab.value("Curl") == "350"
  hold(tab, "right", 1s)
  expect tab.is_visible("Scraping! Slide the bow toward the heel.")
  expect (center_of(tab, ".contact") - points_of(tab, ".edge")[60]).length() < 1e-6
  hold(tab, each("left", "a"), 450ms)
  expect gap_to_spot(tab) < 15.0
}

test "a guided bow follows the spot by itself" {
  tab = open_tab("/")
  tab.click("Guide my bow")
  set_bend(tab, 440, 350)
  expect gap_to_spot(tab) < 1e-6
  tab.click("Guide my bow")
  set_bend(tab, 200, 700)
  expect gap_to_spot(tab) > 100.0
}

test "a struck note is still there to bend five seconds later" {
  set_time_limit(120s)
  tab = open_tab("/")
  if each(true, false) { tab.press("s") } else { tab.click("Strike") }
  wait(5s)
  set_bend(tab, 305, 450)
  expect is_sounding(tab) and text_of(tab, ".note") == "A♯5"
  wait(8s)
  expect not is_sounding(tab)
}

test "holding S down strikes only once" {
  tab = open_tab("/")
  tab.key_down("s")
  wait(1s)
  tab.key_repeat("s")
  expect text_of(tab, ".alive dd") == "1.0 s"
}

test "the ghost stops singing and winces when the bow slips off the spot" {
  tab = open_tab("/")
  tab.key_down("space")
  wait(500ms)
  expect tab.count(css(".face ellipse")) == 1
  hold(tab, "d", 400ms)
  expect tab.count(css(".face")) == 1 and tab.count(css(".face ellipse")) == 0
}

test "Space bows, and doesn't press the button that was clicked last" {
  tab = open_tab("/")
  tab.click("Guide my bow")
  hold(tab, "space", 1s)
  expect is_sounding(tab) and tab.attribute("Guide my bow", "aria-pressed") == "true"
}

test "leaving the tab lifts the bow" {
  tab = open_tab("/")
  tab.key_down("space")
  expect is_bowing(tab)
  hide_and_show(tab)
  expect not is_bowing(tab)
}

test "hiding the tab ends the note with no clank, and leaves the bend" {
  tab = open_tab("/")
  tab.press("s")
  wait(1s)
  tab.hide()
  wait(2s)
  tab.show()
  wait(100ms)
  expect not is_sounding(tab) and tab.count(css(".clank")) == 0
  expect settings(tab) == "20.0° | 70.0%"
  tab.press("s")
  wait(100ms)
  expect is_sounding(tab) and text_of(tab, ".note") == "F♯5"
}

test "the bow stays down until both the key and the pointer let go, even off the button" {
  tab = open_tab("/")
  tab.hover("Hold to bow")
  tab.pointer_down()
  hold(tab, "space", 100ms)
  expect is_bowing(tab)
  tab.point_at(css(".stage"), 0.0, 0.0)
  tab.pointer_up()
  expect not is_bowing(tab)
}

test "W shakes the pitch, and leaves it as it was" {
  tab = open_tab("/")
  steady = text_of(tab, ".readout dd")
  tab.key_down("w")
  wait(70ms)
  expect text_of(tab, ".readout dd") != steady
  tab.key_up("w")
  wait(50ms)
  expect text_of(tab, ".readout dd") == steady
}

test "a browser that can't make sound says so, once it's played" {
  tab = open_tab("/")
  expect tab.count(css(".warning")) == 0
  Audio.state.answer_next(:missing)
  tab.press("s")
  expect tab.has_text(css(".warning"), "The sound couldn't start.")
}

test "keys with Ctrl, Alt or ⌘ are left to the browser" {
  tab = open_tab("/")
  modifier = each("ctrl", "alt", "meta")
  for key in ["s", "1"] { tab.press("{modifier}+{key}") }
  expect not is_sounding(tab) and tab.is_visible("Save to pad 1")
}

test "with Shift down, S strikes, E eases and R records" {
  tab = open_at(10)
  set_bend(tab, 215, 700)
  tab.press("ctrl+shift+s")
  expect not is_sounding(tab)
  tab.press("shift+s")
  expect is_sounding(tab)
  tab.press("shift+e")
  expect settings(tab) == "19.9° | 70.8%"
  tab.press("shift+r")
  expect is_recording(tab)
  wait(1s)
  tab.press("shift+r")
  expect not is_recording(tab) and take_list(tab) == "Take 1 | 0:01"
}

test "capitals in a take's name only type" {
  tab = open_at(10)
  record_a_strike(tab)
  tab.reload()
  tab.click("Rename Take 1")
  for key in ["shift+s", "shift+e", "shift+r", "enter"] { tab.press(key) }
  expect take_list(tab) == "SER | 0:01" and settings(tab) == "20.0° | 70.0%"
  expect not is_sounding(tab) and not is_recording(tab)
}

test "A and D together leave the bow where it is, or to its guide" {
  tab = open_at(10)
  set_bend(tab, 440, 350)
  behind = center_of(tab, ".contact")
  for key in ["a", "d"] { tab.key_down(key) }
  wait(1s)
  for button in ["To heel", "To tip"] { expect tab.attribute(button, "aria-pressed") == "true" }
  expect center_of(tab, ".contact") == behind and gap_to_spot(tab) > 100.0
  tab.click("Guide my bow")
  wait(1s)
  expect gap_to_spot(tab) < 1e-6
}

test "with no S, the advice says which way to draw the knob" {
  tab = open_at(10)
  for (dip, curl, way) in [
    (300, 0, "toward"), (-120, 100, "down and toward"), (0, 0, "down and toward"),
  ] {
    set_bend(tab, dip, curl)
    expect text_of(tab, ".advice") == "The curve never reverses. Draw the knob {way} the handle."
  }
}

test "Enter on Hold to bow draws the bow for as long as it's down" {
  tab = open_at(10)
  tab.focus("Hold to bow")
  tab.key_down("enter")
  wait(1s)
  expect is_sounding(tab) and tab.has_text(css(".advice"), "It sings")
  tab.key_up("enter")
  expect not is_bowing(tab) and is_sounding(tab)
}

test "letting go of ⌘ lets go of every key" {
  tab = open_at(10)
  for key in ["space", "w"] { tab.key_down(key) }
  expect tab.count(css(".keys [aria-pressed=true]")) == 2
  hold(tab, "meta", 100ms)
  expect tab.count(css(".keys [aria-pressed=true]")) == 0
}

test "Shift with Escape is left to the browser" {
  tab = open_at(10)
  for key in ["r", "s", "shift+escape"] { tab.press(key) }
  wait(1s)
  expect is_recording(tab)
  tab.press("escape")
  expect not is_recording(tab) and take_list(tab) == "Take 1 | 0:01"
}
