import test_tabs { BrowserTab, css, wait }
import ../helpers {
  choose_saw, is_bowing, is_recording, is_sounding, open_at, record_a_strike, record_the_glide,
  saw_and_settings, take_list, text_of,
}
import ../speaker { Audio }
import ../synth/listening { excerpt, peak, seconds_of, strength }

with test_tabs, Audio = helpers.Muted {}

const field = "The take's name"

fn rename(tab: BrowserTab, old_name: Str, name: Str) {
  tab.click("Rename {old_name}")
  tab.type(field, name)
  tab.press("enter")
}

fn names(tab: BrowserTab) -> Text { tab.texts(css(".take-name")).join(", ") }

test "typing a name plays nothing, and a deleted take comes back in its place, as it was" {
  set_time_limit(120s)
  tab = open_at(10)
  record_the_glide(tab)
  tab.reload()
  tab.click("Rename Take 1")
  for key in "S a d space w a l t z space 2 space r e s t left right".words() {
    tab.key_down(key)
    expect not is_bowing(tab) and tab.count(css(".keys [aria-pressed=true]")) == 0
    tab.key_up(key)
  }

  tab.press("enter")
  expect names(tab) == "Sad waltz 2 rest" and tab.is_focused("Rename Sad waltz 2 rest")
  expect not is_sounding(tab) and not is_recording(tab) and tab.is_visible("Save to pad 2")
  expect saw_and_settings(tab) == "Carpenter | 20.0° | 70.0%"

  record_a_strike(tab)
  tab.click("Delete Sad waltz 2 rest")
  expect names(tab) == "Take 1"
  tab.click("Undo")
  tab.reload()
  expect take_list(tab) == "Sad waltz 2 rest | 0:05 | Take 1 | 0:01"
  tab.click("Hear Sad waltz 2 rest")
  wait(5100ms)
  expect is_sounding(tab) and text_of(tab, ".note, .cents") == "G♯5 | 14 cents flat"
}

test "a name stops at 40 characters, leaving the field keeps it, and a blank or Escape doesn't" {
  tab = open_at(4)
  record_a_strike(tab)
  rename(tab, "Take 1", "  ")
  tab.click("Rename Take 1")
  tab.type(field, "Oops")
  tab.press("escape")
  expect names(tab) == "Take 1"
  tab.click("Rename Take 1")
  tab.type(field, "0123456789".repeat(4) + "xy")
  expect tab.value(field) == "0123456789".repeat(4)
  tab.click("Guide my bow")
  expect names(tab) == "0123456789".repeat(4)
}

test "deleting a take stops it, in any tab, and deleting another doesn't" {
  (tab, other) = (open_at(4), open_at(4))
  record_the_glide(tab)
  record_a_strike(tab)
  tab.click("Hear Take 1")
  tab.click("Delete Take 2")
  expect tab.is_visible("Stop Take 1")
  (if each(true, false) { tab } else { other }).click("Delete Take 1")
  wait(4s)
  expect names(tab) == "" and tab.count(css(".playback")) == 0
  expect not is_sounding(tab) and saw_and_settings(tab) == "Carpenter | 20.0° | 70.0%"
}

test "Undo is offered for ten seconds" {
  tab = open_at(4)
  record_a_strike(tab)
  tab.click("Delete Take 1")
  wait(9500ms)
  expect tab.is_visible("Undo")
  wait(1500ms)
  expect not tab.is_visible("Undo")
  tab.reload()
  expect names(tab) == ""
}

test "Undo is refused if the last place has gone to a take or a recording" {
  set_time_limit(120s)
  tab = open_at(4)
  for _ in 0..8 { record_a_strike(tab) }
  tab.click("Delete Take 3")
  for key in ["r", "s"] { tab.press(key) }
  if each(true, false) { tab.press("r") }
  tab.click("Undo")
  expect tab.is_visible("There's no room to bring back Take 3.")
  tab.press("escape")
  expect names(tab) == "Take 1, Take 2, Take 4, Take 5, Take 6, Take 7, Take 8, Take 3"
}

test "a download is the same file, whatever the volume and whatever is playing" {
  set_time_limit(120s)
  tab = open_at(15)
  record_the_glide(tab)
  tab.type("Volume", "0")
  tab.click("Download Take 1")
  expect text_of(tab, ".making") == "Making the file…"
  wait(500ms)
  expect not tab.has_text(css(".takes"), "Making")
  tab.type("Volume", "100")
  choose_saw(tab, "Tenon")
  tab.key_down("space")
  tab.click("Download Take 1")
  wait(500ms)
  [first, second] = tab.downloads() else panic("there aren't two files")
  expect first.name == "Take 1.wav" and first == second and is_bowing(tab)
  file = first.body
  end = seconds_of(file)
  expect peak(excerpt(file, 0.0, 0.9)) == 0.0 and peak(excerpt(file, end - 0.1, end)) == 0.0
  expect strength(excerpt(file, 2.0, 2.2), 742.2, 44_100.0) > 0.2 and 14.0 < end < 19.0
  expect strength(excerpt(file, 4.0, 4.2), 824.1, 44_100.0) > 0.1
}
