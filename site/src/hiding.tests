// Hiding the tab. What that does to a tune, a take or the knob is among their own tests.
import test_tabs { css, open_tab, wait }
import ./helpers { hide_and_show, is_bowing, is_sounding, open_at, set_bend, settings, text_of }
import ./speaker { Audio }

with test_tabs, Audio = helpers.Muted {}

test "leaving the tab lifts the bow" {
  tab = open_tab("/")
  tab.key_down("space")
  expect is_bowing(tab)
  hide_and_show(tab)
  expect not is_bowing(tab)
}

test "hiding the tab ends the note with no clank, and leaves the bend" {
  tab = open_tab("/")
  tab.press("s")
  wait(1s)
  tab.hide()
  wait(2s)
  tab.show()
  wait(100ms)
  expect not is_sounding(tab) and tab.count(css(".clank")) == 0
  expect settings(tab) == "20.0° | 70.0%"
  tab.press("s")
  wait(100ms)
  expect is_sounding(tab) and text_of(tab, ".note") == "F♯5"
}

type Doing = ringing | bowing | scraping | losing_the_s | hearing | trying

test "whatever is being played, a tab that was hidden comes back silent, at the same bend" {
  set_time_limit(120s)
  tab = open_at(10)
  away = each(0s, 25s)
  for doing in Doing.all {
    set_bend(tab, 200, 700)
    tab.press("s")
    match doing {
      :ringing => {}
      :bowing => tab.key_down("space")
      :scraping => for key in ["space", "d", "w"] { tab.key_down(key) }
      :losing_the_s => tab.type("Curl", "0")
      :hearing => tab.click("Hear Swan Lake")
      :trying => tab.click("Try Swan Lake")
    }

    if doing != :losing_the_s { wait(300ms) }
    expect is_sounding(tab)
    before = settings(tab)
    tab.hide()
    wait(away)
    tab.show()
    for _ in 0..6 {
      expect not is_sounding(tab) and tab.count(css(".bow.drawn, .ghost, .clank")) == 0
      expect settings(tab) == before
      wait(100ms)
    }

    expect tab.count(css(".rehearsal")) == (if doing == :trying { 1 } else { 0 })
    if doing is :bowing | :scraping { tab.key_up("space") }
    if doing == :scraping {
      for key in ["d", "w"] { tab.key_up(key) }
    }
  }
}
