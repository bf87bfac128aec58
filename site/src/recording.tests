// Starting and ending a recording.
import test_tabs { css, wait }
import ./helpers { is_bowing, is_recording, open_at, record_a_strike, take_list, text_of }
import ./speaker { Audio }

with test_tabs, Audio = helpers.Muted {}

test "a recording shows its time, and its take is listed and outlasts a reload" {
  tab = open_at(10)
  expect take_list(tab) == "" and tab.has_text(css(".takes"), "Press Record")
  tab.click("Record")
  expect text_of(tab, ".time") == "0:00"
  tab.press("s")
  wait(5200ms)
  expect text_of(tab, ".time") == "0:05"
  tab.click("Stop recording")
  record_a_strike(tab)
  expect take_list(tab) == "Take 1 | 0:05 | Take 2 | 0:01" and tab.is_visible("Record")
  tab.reload()
  expect take_list(tab) == "Take 1 | 0:05 | Take 2 | 0:01"
}

test "three seconds of silence aren't kept, but three of a note that's ringing are" {
  tab = open_at(10)
  tab.press("r")
  tab.type("Dip", "250")
  wait(3s)
  tab.press("r")
  expect take_list(tab) == "" and tab.is_visible("Nothing sounded, so the take wasn't kept.")
  tab.press("s")
  wait(2s)
  tab.press("r")
  wait(3s)
  tab.press("r")
  expect take_list(tab) == "Take 1 | 0:03"
}

type Stop = escape | hidden_tab | heard_tune

test "Escape, hiding the tab and hearing a tune each end a recording and keep it" {
  tab = open_at(10)
  for key in ["r", "s"] { tab.press(key) }
  wait(2s)
  match each(Stop.all) {
    :escape => tab.press("escape")
    :hidden_tab => {
      tab.hide()
      wait(20s)
      tab.show()
    }
    :heard_tune => tab.click("Hear Swan Lake")
  }

  expect not is_recording(tab) and take_list(tab) == "Take 1 | 0:02"
}

test "a recording ends by itself at three minutes" {
  set_time_limit(120s)
  tab = open_at(2)
  for key in ["r", "s"] { tab.press(key) }
  wait(179_600ms)
  expect text_of(tab, ".time") == "2:59"
  wait(1s)
  expect not is_recording(tab) and take_list(tab) == "Take 1 | 3:00"
}

test "a recording stops the ghost, but Try can begin before it or during it" {
  tab = open_at(10)
  tab.click("Hear Swan Lake")
  expect is_bowing(tab)
  tab.press("r")
  expect not is_bowing(tab) and tab.count(css(".rehearsal")) == 0
  tab.click("Try Swan Lake")
  expect is_recording(tab)
  for _ in 0..2 { tab.press("r") }
  expect is_recording(tab) and tab.is_visible("Stop Swan Lake")
}

test "with eight takes, R shows a message, records nothing and leaves the ghost playing" {
  set_time_limit(120s)
  tab = open_at(4)
  for _ in 0..8 { record_a_strike(tab) }
  tab.reload()
  tab.click("Hear Swan Lake")
  tab.press("r")
  expect tab.is_visible("There's room for only 8 takes. Delete one to record another.")
  expect not is_recording(tab) and is_bowing(tab) and tab.count(css(".take-name")) == 8
}
