import test_tabs { BrowserTab, css, open_tab, wait }
import ../helpers { center_of, hold, is_bowing, is_sounding, open_at, points_of, set_bend, text_of }
import ../speaker { Audio }

with test_tabs, Audio = helpers.Muted {}

fn gap_to_spot(tab: BrowserTab) -> F64 {
  (center_of(tab, ".contact") - center_of(tab, ".spot .mark")).length()
}

test "the bow starts on the spot, so Space alone makes the saw sing" {
  tab = open_tab("/")
  expect not is_sounding(tab) and gap_to_spot(tab) < 1e-6
  tab.key_down("space")
  wait(2s)
  expect text_of(tab, ".alive dd") == "2.0 s" and tab.has_text(css(".advice"), "It sings")
  tab.key_up("space")
  expect not is_bowing(tab) and tab.has_text(css(".advice"), "still ringing")
}

test "when the spot runs off, the advice says which way to chase it" {
  tab = open_tab("/")
  tab.key_down("space")
  set_bend(tab, 440, 350)
  wait(2s)
  expect not is_sounding(tab) and tab.is_visible("Scraping! Slide the bow toward the tip.")
  hold(tab, each("right", "d"), 500ms)
  expect gap_to_spot(tab) < 15.0 and is_sounding(tab)
  expect tab.value("Curl") == "350"
  hold(tab, "right", 1s)
  expect tab.is_visible("Scraping! Slide the bow toward the heel.")
  expect (center_of(tab, ".contact") - points_of(tab, ".edge")[60]).length() < 1e-6
  hold(tab, each("left", "a"), 450ms)
  expect gap_to_spot(tab) < 15.0
}

test "a guided bow follows the spot by itself" {
  tab = open_tab("/")
  tab.click("Guide my bow")
  set_bend(tab, 440, 350)
  expect gap_to_spot(tab) < 1e-6
  tab.click("Guide my bow")
  set_bend(tab, 200, 700)
  expect gap_to_spot(tab) > 100.0
}

test "a struck note is still there to bend five seconds later" {
  set_time_limit(120s)
  tab = open_tab("/")
  if each(true, false) { tab.press("s") } else { tab.click("Strike") }
  wait(5s)
  set_bend(tab, 305, 450)
  expect is_sounding(tab) and text_of(tab, ".note") == "A♯5"
  wait(8s)
  expect not is_sounding(tab)
}

test "the ghost stops singing and winces when the bow slips off the spot" {
  tab = open_tab("/")
  tab.key_down("space")
  wait(500ms)
  expect tab.count(css(".face ellipse")) == 1
  hold(tab, "d", 400ms)
  expect tab.count(css(".face")) == 1 and tab.count(css(".face ellipse")) == 0
}

test "the bow stays down until both the key and the pointer let go, even off the button" {
  tab = open_tab("/")
  tab.hover("Hold to bow")
  tab.pointer_down()
  hold(tab, "space", 100ms)
  expect is_bowing(tab)
  tab.point_at(css(".stage"), 0.0, 0.0)
  tab.pointer_up()
  expect not is_bowing(tab)
}

test "W shakes the pitch, and leaves it as it was" {
  tab = open_tab("/")
  steady = text_of(tab, ".readout dd")
  tab.key_down("w")
  wait(70ms)
  expect text_of(tab, ".readout dd") != steady
  tab.key_up("w")
  wait(50ms)
  expect text_of(tab, ".readout dd") == steady
}

test "A and D together leave the bow where it is, or to its guide" {
  tab = open_at(10)
  set_bend(tab, 440, 350)
  behind = center_of(tab, ".contact")
  for key in ["a", "d"] { tab.key_down(key) }
  wait(1s)
  for button in ["To heel", "To tip"] { expect tab.attribute(button, "aria-pressed") == "true" }
  expect center_of(tab, ".contact") == behind and gap_to_spot(tab) > 100.0
  tab.click("Guide my bow")
  wait(1s)
  expect gap_to_spot(tab) < 1e-6
}

test "with no S, the advice says which way to draw the knob" {
  tab = open_at(10)
  for (dip, curl, way) in [
    (300, 0, "toward"), (-120, 100, "down and toward"), (0, 0, "down and toward"),
  ] {
    set_bend(tab, dip, curl)
    expect text_of(tab, ".advice") == "The curve never reverses. Draw the knob {way} the handle."
  }
}

test "Enter on Hold to bow draws the bow for as long as it's down" {
  tab = open_at(10)
  tab.focus("Hold to bow")
  tab.key_down("enter")
  wait(1s)
  expect is_sounding(tab) and tab.has_text(css(".advice"), "It sings")
  tab.key_up("enter")
  expect not is_bowing(tab) and is_sounding(tab)
}
