import test_tabs { css, open_tab, wait }
import ./helpers {
  center_of, hold, hold_knob, is_bowing, is_sounding, open_at, point_to, points_of, set_bend,
  settings, text_of,
}
import ./rules/vector { Vector }
import ./speaker { Audio }

with test_tabs, Audio = helpers.Muted {}

// The link at which the line is steepest, unless that's at one of its ends. It finds the reversal
// by another route than the page's.
fn steepest_link(points: [Vector]) -> Int? {
  slopes = List.filled_by(points.size - 1, i => (points[i + 1] - points[i]).angle())
  link = try slopes.find(try slopes.max())
  if 0 < link < slopes.size - 1 { link } else { none }
}

test "the README's first note goes as it says" {
  tab = open_at(10)
  hold(tab, "space", 2s)
  expect text_of(tab, ".note") == "F♯5" and tab.count(css(".ghost")) == 1
  expect tab.texts(css(".readout dd"))[..2] == ["742.2 Hz", "14.2 s"]
  knob = hold_knob(tab)
  on_g5 = points_of(tab, ".fret[data-note=G5]").min_by(it => (it - knob).length())
  point_to(tab, on_g5 else panic("there's no fret for G5"))
  wait(1s)
  expect text_of(tab, ".note") == "G5" and is_sounding(tab) and center_of(tab, ".knob").y > knob.y
  point_to(tab, knob + Vector { x: 200.0 })
  wait(1s)
  expect text_of(tab, ".note") == "No S" and tab.count(css(".clank")) == 1
}

test "the sweet spot is marked where the drawn blade reverses" {
  tab = open_tab("/")
  for (dip, curl) in [(200, 700), (-100, 1000), (460, 60), (0, 1), (-110, 420)] {
    set_bend(tab, dip, curl)
    (edge, mark) = (points_of(tab, ".edge"), center_of(tab, ".spot .mark"))
    link = steepest_link(edge) else panic("the drawn blade has no reversal")
    expect ((mark - edge[link]).length() + (mark - edge[link + 1]).length()).is_near(10.0, 1e-6)
  }
}

test "a blade that's drawn with no reversal has no sweet spot and no note" {
  tab = open_tab("/")
  for (dip, curl) in [(300, 0), (-120, 100)] {
    set_bend(tab, dip, curl)
    expect steepest_link(points_of(tab, ".edge")) is none
    expect tab.count(css(".spot")) == 0
    expect text_of(tab, ".note") == "No S" and tab.count(css(".readout dd")) == 0
  }
}

// These figures were worked out by a separate program.
test "the readout gives the note and the settings" {
  tab = open_tab("/")
  set_bend(tab, 305, 450)
  expect settings(tab) == "30.5° | 45.0%"
  expect text_of(tab, ".note, .cents") == "A♯5 | 21 cents sharp"
  expect text_of(tab, ".readout dd") == "943.5 Hz | 12.4 s | 41.0 cm"
}

test "a sharp note is eased into tune, and a clank can't be" {
  set_time_limit(120s)
  tab = open_tab("/")
  set_bend(tab, 305, 450)
  if each(true, false) { tab.press("e") } else { tab.click("Ease into tune") }
  wait(1s)
  expect text_of(tab, ".note, .cents") == "A♯5 | in tune"
  set_bend(tab, 305, 0)
  expect tab.is_disabled("Ease into tune")
}

test "the help opens and closes, and doesn't leave the bow stuck down" {
  tab = open_tab("/")
  tab.key_down("space")
  tab.click("How does a saw sing?")
  expect tab.is_visible("Strike the blade")
  tab.key_up("space")
  tab.click("Back to the saw")
  expect not tab.is_visible("Strike the blade") and not is_bowing(tab)
}

test "clicking and typing at random breaks nothing" {
  set_time_limit(120s)
  tab = open_at(4)
  tab.run_random_steps(60)
}

test "a browser that can't make sound says so, once it's played" {
  tab = open_tab("/")
  expect tab.count(css(".warning")) == 0
  Audio.state.answer_next(:missing)
  tab.press("s")
  expect tab.has_text(css(".warning"), "The sound couldn't start.")
}
