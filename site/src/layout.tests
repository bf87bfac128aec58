// What's on the screen, in windows of different sizes.
import test_tabs { BoundingBox, BrowserTab, css, open_tab, wait }
import ./helpers { center_of, is_sounding, text_of }
import ./rules/vector { Vector }
import ./speaker { Audio }

with test_tabs, Audio = helpers.Muted {}

fn is_within(box: BoundingBox, width: Int, height: Int) -> Bool {
  box.x >= 0.0
    and box.x + box.width <= F64(width)
    and box.y >= 0.0
    and box.y + box.height <= F64(height)
}

test "on a phone that's held sideways, two fingers can play with no scrolling" {
  (width, height) = each((844, 390), (667, 375))
  tab = open_tab("/")
  tab.set_frame_rate(10)
  tab.resize(width, height)
  if each(false, true) {
    tab.click("Try Greensleeves")
    expect text_of(tab, ".rehearsal li:first-child") == "D5"
    expect is_within(tab.bounding_box(css(".rehearsal li:first-child")), width, height)
  }

  expect is_within(tab.bounding_box("Hold to bow"), width, height)
  knob = center_of(tab, ".knob")
  tab.finger_down("Hold to bow", 20.0, 20.0)
  tab.finger_down(css(".stage"), knob.x, knob.y, finger: 2)
  tab.finger_move(css(".stage"), 540.0, 0.0, finger: 2)
  wait(1s)
  expect (center_of(tab, ".knob") - Vector { x: 540.0 }).length() < 4.0
  expect is_sounding(tab) and tab.has_text(css(".advice"), "It sings")
  expect text_of(tab, ".note") == "G5" and is_within(tab.bounding_box(css(".note")), width, height)
}
