import test_tabs { css, open_tab }
import ../helpers { choose_saw, is_sounding, points_of, settings, text_of }
import ../speaker { Audio }

with test_tabs, Audio = helpers.Muted {}

test "each outline has a range of its own" {
  expect open_tab("/").texts(css(".saws small")) == ["G♯3–G5", "E4–G6", "F♯4–F♯5", "C♯5–D♯7"]
}

test "the same bend sounds another note on another saw, among that saw's frets" {
  tab = open_tab("/")
  expect text_of(tab, ".note") == "F♯5" and tab.count(css(".fret")) == 28
  choose_saw(tab, "Timber")
  expect text_of(tab, ".note") == "A4" and tab.count(css(".fret")) == 24
  expect text_of(tab, ".saws [aria-pressed=true] span") == "Timber"
  expect settings(tab) == "20.0° | 70.0%"
}

test "a note ends when its saw is put down, but not when it's chosen again" {
  tab = open_tab("/")
  tab.press("s")
  choose_saw(tab, "Carpenter")
  expect is_sounding(tab)
  choose_saw(tab, "Needle")
  expect not is_sounding(tab)
}

// A millimeter of width is drawn 0.52 high.
test "the saw on the stage has the chosen outline" {
  tab = open_tab("/")
  for (title, tip_width) in [("Tenon", 80.0), ("Needle", 38.0)] {
    choose_saw(tab, title)
    corners = points_of(tab, ".steel:last-of-type")
    expect (corners[1].y - corners[2].y).is_near(0.52 * tip_width, 0.02)
  }
}
