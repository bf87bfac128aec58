// A take on the second saw. These tests can't hear it, so test/duet.mjs does.
import test_tabs { css, wait }
import ./helpers {
  choose_saw, hide_and_show, hold, is_recording, is_sounding, open_at, record_the_glide,
  saw_and_settings, set_bend, take_list, text_of,
}
import ./speaker { Audio }

with test_tabs, Audio = helpers.Muted {}

test "the stage shows only the player's saw, and nothing that's played on it stops the take" {
  set_time_limit(120s)
  tab = open_at(10)
  record_the_glide(tab)
  tab.reload()
  set_bend(tab, 340, 700)
  tab.click("Play along Take 1")
  wait(1500ms)
  expect not is_sounding(tab)
  tab.press("s")
  wait(1s)
  expect is_sounding(tab) and text_of(tab, ".note") == "A5"
  expect text_of(tab, ".playback p, .position") == "Playing along with Take 1. | 0:02 of 0:05"
  tab.type("Curl", "0")
  hold(tab, "space", 700ms)
  expect tab.count(css(".clank")) == 1
  choose_saw(tab, "Needle")
  wait(1s)
  expect tab.is_visible("Stop Take 1") and tab.is_visible("Hear Take 1")
  wait(1s)
  expect tab.is_visible("Play along Take 1") and saw_and_settings(tab) == "Needle | 34.0° | 0.0%"
}

type Stop = button | escape | hidden_tab | heard_tune | tried_tune | heard_take | deletion

test "Stop, Escape, hiding the tab, deleting it, or starting anything else stops the take" {
  set_time_limit(120s)
  tab = open_at(10)
  record_the_glide(tab)
  for way in Stop.all {
    Log.line("trying {way.name}")
    tab.click("Play along Take 1")
    expect tab.is_visible("Playing along with Take 1.") and tab.count(css(".rehearsal")) == 0
    match way {
      :button => tab.click("Stop Take 1")
      :escape => tab.press("escape")
      :hidden_tab => hide_and_show(tab)
      :heard_tune => tab.click("Hear Swan Lake")
      :tried_tune => tab.click("Try Swan Lake")
      :heard_take => tab.click("Hear Take 1")
      :deletion => tab.click("Delete Take 1")
    }

    expect not tab.is_visible("Playing along with Take 1.")
    expect tab.is_visible("Play along Take 1") == (way != :deletion)
  }
}

test "Record starts the take again, and records only the player's part" {
  set_time_limit(120s)
  tab = open_at(15)
  record_the_glide(tab)
  tab.reload()
  set_bend(tab, 340, 700)
  tab.click("Play along Take 1")
  wait(2500ms)
  tab.press("r")
  expect text_of(tab, ".position, .time") == "0:00 of 0:05 | 0:00"
  for key in ["s", "r"] {
    wait(2s)
    tab.press(key)
  }

  expect take_list(tab) == "Take 1 | 0:05 | Take 2 | 0:04" and tab.is_visible("Stop Take 1")
  tab.click("Hear Take 2")
  wait(1900ms)
  expect not is_sounding(tab)
  wait(200ms)
  expect is_sounding(tab)
  wait(2s)
  expect saw_and_settings(tab) == "Carpenter | 34.0° | 70.0%" and text_of(tab, ".note") == "A5"
}

test "Play along ends a recording, and one in which only the take sounded isn't kept" {
  set_time_limit(120s)
  tab = open_at(4)
  record_the_glide(tab)
  tab.press("r")
  wait(1s)
  tab.click("Play along Take 1")
  expect not is_recording(tab) and take_list(tab) == "Take 1 | 0:05 | Take 2 | 0:01"
  choose_saw(tab, "Tenon")
  tab.press("r")
  wait(6s)
  expect is_recording(tab) and tab.is_visible("Play along Take 1")
  tab.press("r")
  expect tab.is_visible("Nothing sounded, so the take wasn't kept.")
}
