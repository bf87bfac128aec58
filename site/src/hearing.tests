// The ghost's replay of a take.
import test_tabs { css, wait }
import ./helpers {
  attribute_of, center_of, choose_saw, hide_and_show, hold, hold_knob, is_bowing, is_recording,
  is_sounding, number, open_at, point_to, points_of, record_a_strike, record_the_glide,
  saw_and_settings, set_bend, take_list, text_of,
}
import ./rules/vector { Vector }
import ./speaker { Audio }

with test_tabs, Audio = helpers.Muted {}

test "a take is heard from its own saw and bend, in time, with no need of the pad that it used" {
  set_time_limit(120s)
  tab = open_at(15)
  record_the_glide(tab)
  expect take_list(tab) == "Take 1 | 0:05"
  tab.click("Clear pad 1")
  tab.reload()
  choose_saw(tab, "Needle")
  tab.click("Hear Take 1")
  expect saw_and_settings(tab) == "Carpenter | 20.0° | 70.0%"
  wait(900ms)
  expect not is_sounding(tab)
  wait(200ms)
  expect is_sounding(tab) and text_of(tab, ".note") == "F♯5"
  wait(1800ms)
  expect saw_and_settings(tab) == "Carpenter | 20.0° | 70.0%"
  expect text_of(tab, ".playback p, .position") == "The ghost is playing Take 1. | 0:02 of 0:05"
  wait(200ms)
  expect saw_and_settings(tab) == "Carpenter | 30.0° | 80.0%"
  wait(2s)
  expect tab.count(css(".playback")) == 0 and tab.is_visible("Save to pad 1")
  expect is_sounding(tab) and text_of(tab, ".note, .cents") == "G♯5 | 14 cents flat"

  tab.click("Hear Take 1")
  expect not is_sounding(tab) and tab.count(css(".clank")) == 0
  wait(2s)
  tab.press("e")
  expect tab.count(css(".playback")) == 0
  wait(2s)
  expect is_sounding(tab) and text_of(tab, ".note") == "F♯5"
}

test "a replay loses the S, the mark and the note where the player did, with a clank" {
  tab = open_at(15)
  for key in ["r", "s"] { tab.press(key) }
  wait(1s)
  tab.type("Curl", "0")
  wait(2s)
  tab.press("r")
  tab.reload()
  tab.click("Hear Take 1")
  wait(900ms)
  expect is_sounding(tab) and text_of(tab, ".note") == "F♯5" and tab.count(css(".clank")) == 0
  expect tab.count(css(".spot .mark")) == 1
  wait(700ms)
  expect text_of(tab, ".note") == "No S" and tab.count(css(".clank")) == 1
  expect tab.count(css(".spot, .ghost")) == 0
}

test "a bow that scraped at the heel stays there in the replay, though the guide is now on" {
  set_time_limit(120s)
  tab = open_at(10)
  hold(tab, "a", 2s)
  tab.press("r")
  tab.key_down("space")
  wait(2s)
  tab.press("r")
  tab.key_up("space")
  tab.click("Guide my bow")
  wait(1s)
  tab.click("Hear Take 1")
  for _ in 0..6 {
    wait(200ms)
    expect is_bowing(tab) and not is_sounding(tab)
    expect center_of(tab, ".contact") == points_of(tab, ".edge")[0]
  }

  wait(300ms)
  expect not is_bowing(tab) and tab.attribute("Guide my bow", "aria-pressed") == "true"
}

test "a note that was already ringing begins the replay, at about half its level" {
  tab = open_at(10)
  tab.press("s")
  wait(2s)
  tab.press("r")
  wait(3s)
  tab.press("r")
  tab.reload()
  tab.click("Hear Take 1")
  expect text_of(tab, ".note") == "F♯5"
  expect number(attribute_of(tab, ".ghost", "opacity")).pow(2.5).is_near(0.52, 0.03)
}

test "a drag, a tremble, a guided bow and a change of saw all end as they were played" {
  set_time_limit(120s)
  (recorded_at, heard_at) = each((144, 15), (15, 144))
  tab = open_at(recorded_at)
  tab.click("Guide my bow")
  tab.press("r")
  for key in ["space", "w"] { tab.key_down(key) }
  knob = hold_knob(tab)
  for step in 1..=8 {
    point_to(tab, knob + Vector { y: 9.0 * F64(step) })
    wait(40ms)
  }

  tab.pointer_up()
  choose_saw(tab, "Tenon")
  wait(500ms)
  tab.key_up("w")
  wait(1s)
  tab.key_up("space")
  tab.press("r")
  (ending, edge) = (saw_and_settings(tab), points_of(tab, ".edge"))
  bow = center_of(tab, ".contact")
  tab.reload()
  tab.set_frame_rate(heard_at)
  tab.click("Hear Take 1")
  wait(2s)
  expect saw_and_settings(tab) == ending and points_of(tab, ".edge") == edge
  expect center_of(tab, ".contact") == bow and is_sounding(tab)
}

type Stop =
  | button
  | escape
  | slider
  | bow
  | strike
  | pad
  | other_saw
  | knob
  | heard_tune
  | tried_tune
  | recording
  | hidden_tab

test "a take stops when it's told to, when the player takes the saw, or when something else starts" {
  set_time_limit(120s)
  tab = open_at(10)
  record_the_glide(tab)
  for way in Stop.all {
    Log.line("trying {way.name}")
    tab.click("Hear Take 1")
    wait(200ms)
    expect tab.is_visible("Stop Take 1")
    match way {
      :button => tab.click("Stop Take 1")
      :escape => tab.press("escape")
      :slider => tab.type("Dip", "100")
      :bow => hold(tab, "space", 200ms)
      :strike => tab.press("s")
      :pad => tab.press("1")
      :other_saw => choose_saw(tab, "Tenon")
      :knob => tab.click(css(".stage"))
      :heard_tune => tab.click("Hear Swan Lake")
      :tried_tune => tab.click("Try Swan Lake")
      :recording => tab.press("r")
      :hidden_tab => hide_and_show(tab)
    }

    expect tab.is_visible("Hear Take 1") and tab.count(css(".playback")) == 0
  }
}

test "hearing a take ends a tune, another take and a recording, which is kept" {
  tab = open_at(10)
  record_a_strike(tab)
  tab.click("Try Swan Lake")
  tab.press("r")
  wait(2s)
  tab.click("Hear Take 1")
  expect not is_recording(tab) and take_list(tab) == "Take 1 | 0:01 | Take 2 | 0:02"
  expect tab.count(css(".rehearsal")) == 0
  tab.click("Hear Take 2")
  expect tab.is_visible("Hear Take 1") and tab.is_visible("Stop Take 2")
}

test "neither the guide nor a change to the pads disturbs a replay" {
  tab = open_at(10)
  record_the_glide(tab)
  set_bend(tab, 0, 500)
  tab.click("Hear Take 1")
  for control in ["Guide my bow", "Clear pad 1", "Save to pad 1"] { tab.click(control) }
  wait(4s)
  expect tab.is_visible("Stop Take 1") and saw_and_settings(tab) == "Carpenter | 30.0° | 80.0%"
  expect tab.is_visible("Pad 1: F♯5")
}
