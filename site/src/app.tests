import test_tabs { css, open_tab, wait }
import ./helpers {
  center_of, is_bowing, is_sounding, open_at, points_of, set_bend, settings, text_of,
}
import ./rules/vector { Vector }
import ./speaker { Audio }

with test_tabs, Audio = helpers.Muted {}

// The link at which the line is steepest, unless that's at one of its ends. It finds the reversal
// by another route than the page's.
fn steepest_link(points: [Vector]) -> Int? {
  slopes = List.filled_by(points.size - 1, i => (points[i + 1] - points[i]).angle())
  link = try slopes.find(try slopes.max())
  if 0 < link < slopes.size - 1 { link } else { none }
}

test "the sweet spot is marked where the drawn blade reverses" {
  tab = open_tab("/")
  for (dip, curl) in [(200, 700), (-100, 1000), (460, 60), (0, 1), (-110, 420)] {
    set_bend(tab, dip, curl)
    (edge, mark) = (points_of(tab, ".edge"), center_of(tab, ".spot .mark"))
    link = steepest_link(edge) else panic("the drawn blade has no reversal")
    expect ((mark - edge[link]).length() + (mark - edge[link + 1]).length()).is_near(10.0, 1e-6)
  }
}

test "a blade that's drawn with no reversal has no sweet spot and no note" {
  tab = open_tab("/")
  for (dip, curl) in [(300, 0), (-120, 100)] {
    set_bend(tab, dip, curl)
    expect steepest_link(points_of(tab, ".edge")) is none
    expect tab.count(css(".spot")) == 0
    expect text_of(tab, ".note") == "No S" and tab.count(css(".readout dd")) == 0
  }
}

// These figures were worked out by a separate program.
test "the readout gives the note and the settings" {
  tab = open_tab("/")
  set_bend(tab, 305, 450)
  expect settings(tab) == "30.5° | 45.0%"
  expect text_of(tab, ".note, .cents") == "A♯5 | 21 cents sharp"
  expect text_of(tab, ".readout dd") == "943.5 Hz | 12.4 s | 41.0 cm"
}

test "a sharp note is eased into tune, and a clank can't be" {
  set_time_limit(120s)
  tab = open_tab("/")
  set_bend(tab, 305, 450)
  if each(true, false) { tab.press("e") } else { tab.click("Ease into tune") }
  wait(1s)
  expect text_of(tab, ".note, .cents") == "A♯5 | in tune"
  set_bend(tab, 305, 0)
  expect tab.is_disabled("Ease into tune")
}

test "the help opens and closes, and doesn't leave the bow stuck down" {
  tab = open_tab("/")
  tab.key_down("space")
  tab.click("How does a saw sing?")
  expect tab.is_visible("Strike the blade")
  tab.key_up("space")
  tab.click("Back to the saw")
  expect not tab.is_visible("Strike the blade") and not is_bowing(tab)
}

type Doing = ringing | bowing | scraping | losing_the_s | hearing | trying

test "whatever is being played, a tab that was hidden comes back silent, at the same bend" {
  set_time_limit(120s)
  tab = open_at(10)
  away = each(0s, 25s)
  for doing in Doing.all {
    set_bend(tab, 200, 700)
    tab.press("s")
    match doing {
      :ringing => {}
      :bowing => tab.key_down("space")
      :scraping => for key in ["space", "d", "w"] { tab.key_down(key) }
      :losing_the_s => tab.type("Curl", "0")
      :hearing => tab.click("Hear Swan Lake")
      :trying => tab.click("Try Swan Lake")
    }

    if doing != :losing_the_s { wait(300ms) }
    expect is_sounding(tab)
    before = settings(tab)
    tab.hide()
    wait(away)
    tab.show()
    for _ in 0..6 {
      expect not is_sounding(tab) and tab.count(css(".bow.drawn, .ghost, .clank")) == 0
      expect settings(tab) == before
      wait(100ms)
    }

    expect tab.count(css(".rehearsal")) == (if doing == :trying { 1 } else { 0 })
    if doing is :bowing | :scraping { tab.key_up("space") }
    if doing == :scraping {
      for key in ["d", "w"] { tab.key_up(key) }
    }
  }
}

test "on a phone, the saw and its keys fit one screen, and two fingers can play it" {
  tab = open_tab("/")
  tab.resize(360, 680)
  expect not tab.overflows_horizontally(css("html"))
  key = tab.bounding_box("Hold to bow")
  expect key.y + key.height < 680.0

  tab.finger_down("Hold to bow", 20.0, 20.0)
  tab.finger_down(css(".stage"), 540.0, 0.0, finger: 2)
  wait(1s)
  expect is_bowing(tab) and (center_of(tab, ".knob") - Vector { x: 540.0 }).length() < 4.0
  expect tab.bounding_box("Hold to bow").y == key.y
  tab.cancel_touch()
  expect not is_bowing(tab)
}

test "clicking and typing at random breaks nothing" {
  set_time_limit(120s)
  tab = open_at(4)
  tab.run_random_steps(60)
}

test "in the help, Space presses a button as usual" {
  tab = open_tab("/")
  tab.click("How does a saw sing?")
  tab.press_in("Back to the saw", "space")
  expect not tab.is_visible("Back to the saw")
}
