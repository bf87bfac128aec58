import test_tabs { BrowserTab, css, open_tab, wait }
import ../helpers {
  choose_saw, hide_and_show, hold, hold_knob, is_bowing, is_sounding, millimeters_a_pixel, open_at,
  point_to, points_of, text_of,
}
import ../speaker { Audio }
import ../rules/vector { Vector }

with test_tabs, Audio = helpers.Muted {}

test "the ghost plays a tune in time, and then lifts the bow" {
  tab = open_at(10)
  tab.click("Hear Greensleeves")
  expect text_of(tab, ".rehearsal li") == "D5 | F5 | G5 | A5 | A♯5 | A5 | G5"
  wait(1500ms)
  expect text_of(tab, ".note") == "F5" and text_of(tab, ".rehearsal li:first-child") == "F5"
  expect is_sounding(tab) and is_bowing(tab)

  // The tune has 46 beats of 0.3 s.
  wait(12s)
  expect tab.is_visible("The ghost is playing Greensleeves.")
  wait(500ms)
  expect tab.is_visible("That was Greensleeves. Now you try.") and not is_bowing(tab)
  expect tab.is_visible("Hear Greensleeves")
}

type Stop = button | escape | slider | bow | strike | other_saw

test "the ghost stops when it's told to, or when the player takes the saw" {
  tab = open_tab("/")
  for way in Stop.all {
    Log.line("trying {way.name}")
    tab.click("Hear Swan Lake")
    expect is_bowing(tab)
    match way {
      :button => tab.click("Stop Swan Lake")
      :escape => tab.press("escape")
      :slider => tab.type("Dip", "100")
      :bow => hold(tab, "space", 100ms)
      :strike => tab.press("s")
      :other_saw => choose_saw(tab, "Tenon")
    }

    expect not is_bowing(tab) and tab.count(css(".rehearsal, .wanted")) == 0
  }
}

fn move_to_amber_line(tab: BrowserTab) {
  point = points_of(tab, ".wanted")[3]
  _ = hold_knob(tab)
  point_to(tab, point)
  tab.pointer_up()
  wait(700ms)
}

test "a player who follows the amber lines finishes the tune, and is told of any break" {
  set_time_limit(120s)
  tab = open_at(10)
  tab.click("Guide my bow")
  tab.click("Try Greensleeves")
  move_to_amber_line(tab)
  expect tab.is_visible("Greensleeves: sound the amber line. 18 to go.")
  tab.key_down("space")
  wait(1s)
  expect tab.is_visible("Greensleeves: sound the amber line. 17 to go.")

  (loses_the_s, ending) = each((false, "and the note never died"), (true, "with 1 break"))
  if loses_the_s {
    tab.type("Curl", "0")
    wait(1s)
  }

  for _ in 0..17 { move_to_amber_line(tab) }
  expect tab.is_visible("You played Greensleeves, {ending}.")
}

test "hiding the tab stops the ghost, and its note" {
  tab = open_at(10)
  tab.click("Hear Greensleeves")
  wait(1s)
  expect is_sounding(tab)
  hide_and_show(tab)
  expect not is_bowing(tab) and not is_sounding(tab) and tab.count(css(".rehearsal, .clank")) == 0
}

test "hiding the tab keeps a player's place in a tune, and isn't a break" {
  set_time_limit(120s)
  tab = open_at(10)
  tab.click("Guide my bow")
  tab.click("Try Greensleeves")
  tab.key_down("space")
  for _ in 0..2 { move_to_amber_line(tab) }
  expect tab.is_visible("Greensleeves: sound the amber line. 16 to go.") and is_sounding(tab)
  hide_and_show(tab)
  wait(1s)
  expect tab.is_visible("Greensleeves: sound the amber line. 16 to go.") and not is_sounding(tab)
  expect text_of(tab, ".rehearsal li:first-child") == "G5"

  tab.key_up("space")
  tab.key_down("space")
  for _ in 0..16 { move_to_amber_line(tab) }
  expect tab.is_visible("You played Greensleeves, and the note never died.")
}

test "a tune that's being tried goes on with the same saw, and ends with another" {
  tab = open_at(10)
  tab.click("Try Greensleeves")
  choose_saw(tab, "Carpenter")
  expect tab.is_visible("Greensleeves: sound the amber line. 18 to go.")
  expect tab.count(css(".wanted")) == 1
  choose_saw(tab, "Tenon")
  expect tab.count(css(".rehearsal, .wanted")) == 0
}

test "the ghost plays on under a still knob or on the same saw, and stops for a drag or E" {
  tab = open_at(10)
  tab.click("Hear Swan Lake")
  wait(800ms)
  knob = hold_knob(tab)
  expect is_bowing(tab) and tab.is_visible("The ghost is playing Swan Lake.")
  point_to(tab, knob + Vector { y: 20.0 * millimeters_a_pixel(tab) })
  expect not is_bowing(tab) and is_sounding(tab) and tab.count(css(".rehearsal")) == 0
  tab.pointer_up()

  tab.click("Hear Swan Lake")
  choose_saw(tab, "Carpenter")
  expect is_bowing(tab) and tab.is_visible("The ghost is playing Swan Lake.")
  tab.press("e")
  expect not is_bowing(tab) and is_sounding(tab) and tab.count(css(".rehearsal")) == 0
}
