// What's on the screen, in windows of different sizes.
import test_tabs { BoundingBox, BrowserTab, css, open_tab, wait }
import ./helpers { center_of, is_bowing, is_sounding, open_at, record_a_strike, set_bend, text_of }
import ./rules/vector { Vector }
import ./speaker { Audio }

with test_tabs, Audio = helpers.Muted {}

fn is_within(box: BoundingBox, width: Int, height: Int) -> Bool {
  box.x >= 0.0
    and box.x + box.width <= F64(width)
    and box.y >= 0.0
    and box.y + box.height <= F64(height)
}

test "on a phone, the saw and its keys fit one screen, and two fingers can play it" {
  tab = open_tab("/")
  tab.resize(360, 680)
  expect not tab.overflows_horizontally(css("html"))
  key = tab.bounding_box("Hold to bow")
  expect key.y + key.height < 680.0

  tab.finger_down("Hold to bow", 20.0, 20.0)
  tab.finger_down(css(".stage"), 540.0, 0.0, finger: 2)
  wait(1s)
  expect is_bowing(tab) and (center_of(tab, ".knob") - Vector { x: 540.0 }).length() < 4.0
  expect tab.bounding_box("Hold to bow").y == key.y
  tab.cancel_touch()
  expect not is_bowing(tab)
}

test "on a phone that's held sideways, two fingers can play with no scrolling" {
  set_time_limit(120s)
  (width, height) = each((844, 390), (667, 375))
  tab = open_at(10)
  tab.resize(width, height)
  if each(false, true) {
    tab.click("Try Greensleeves")
    expect text_of(tab, ".rehearsal li:first-child") == "D5"
    expect is_within(tab.bounding_box(css(".rehearsal li:first-child")), width, height)
  }

  expect is_within(tab.bounding_box("Hold to bow"), width, height)
  knob = center_of(tab, ".knob")
  tab.finger_down("Hold to bow", 20.0, 20.0)
  tab.finger_down(css(".stage"), knob.x, knob.y, finger: 2)
  tab.finger_move(css(".stage"), 540.0, 0.0, finger: 2)
  wait(1s)
  expect (center_of(tab, ".knob") - Vector { x: 540.0 }).length() < 4.0
  expect is_sounding(tab) and tab.has_text(css(".advice"), "It sings")
  expect text_of(tab, ".note") == "G5" and is_within(tab.bounding_box(css(".note")), width, height)
}

// The stage's box holds all of the saw and its frets.
const parts = ".stage, .rehearsal p, .rehearsal li, .playback > *, "
  + ".note, .cents, .readout dl, .advice, .keys button"

fn expect_all_in_view(tab: BrowserTab, width: Int, height: Int) {
  boxes = tab.bounding_boxes(css(parts))
  for i, box in boxes {
    expect is_within(box, width, height)
    expect not boxes[..i].any(other => other.overlaps(box))
  }

  drawn = tab.bounding_boxes(css(".handle, .edge, .teeth, .reach, .fret-name"))
  expect drawn.all(box => is_within(box, width, height))
}

test "a low window shows all that's played with, none on another, and its keys stay still" {
  set_time_limit(120s)
  (width, height) = each((844, 390), (667, 375), (568, 320), (750, 330), (932, 430), (1280, 450))
  tab = open_at(4)
  tab.resize(width, height)
  expect_all_in_view(tab, width, height)
  expect not tab.overflows_horizontally(css("html"))
  keys = tab.bounding_boxes(css(".keys button"))
  expect keys.size == 6
  for start in ["Hear Amazing Grace", "Try Amazing Grace"] {
    tab.click(start)
    wait(1s)
    expect_all_in_view(tab, width, height)
    expect tab.bounding_boxes(css(".keys button")) == keys
  }

  // This has the longest advice.
  set_bend(tab, -120, 100)
  tab.click("Try Swan Lake")
  expect_all_in_view(tab, width, height)
  expect tab.bounding_boxes(css(".keys button")) == keys
}

const words_and_keys = "h1, .rehearsal *, .readout p *, .readout dl *, .controls *"

// These put the mark at its lowest, at its highest, and near the heel.
const far_bends = [(460, 40), (-120, 1000), (-110, 420)]

test "at every size of window, the mark is in view and nothing covers it" {
  set_time_limit(120s)
  tab = open_at(4)
  for i, (dip, curl) in far_bends {
    set_bend(tab, dip, curl)
    tab.press("{i + 1}")
  }

  tab.click("Try Amazing Grace")

  // The sizes are on each side of those where the layout changes.
  widths = each([280, 543], [544, 959], [960, 1900])
  for width in widths {
    for height in [200, 479, 480, 900] {
      tab.resize(width, height)
      for pad in 1..=far_bends.size {
        tab.press("{pad}")
        wait(1s)
        mark = tab.bounding_box(css(".spot .mark"))
        expect is_within(mark, width, height)
        expect not tab.bounding_boxes(css(words_and_keys)).any(box => box.overlaps(mark))
      }
    }
  }
}

test "on a phone, the Record button and its time are on screen with the saw" {
  (width, height) = each((667, 375), (390, 844), (320, 680))
  tab = open_at(4)
  tab.resize(width, height)
  keys = tab.bounding_boxes(css(".keys button"))
  tab.tap("Record")
  wait(1500ms)
  expect text_of(tab, ".time") == "0:01" and tab.bounding_boxes(css(".keys button")) == keys
  boxes = tab.bounding_boxes(css(".stage, .keys button, .time"))
  expect boxes.all(box => is_within(box, width, height))
  expect not tab.overflows_horizontally(css("html, .keys button"))
}

test "a take with a long name shows its progress on a phone, and moves none of the keys" {
  set_time_limit(120s)
  tab = open_at(4)
  record_a_strike(tab)
  name = "W".repeat(40)
  tab.click("Rename Take 1")
  tab.type("The take's name", name)
  tab.press("enter")
  for (width, height) in [(667, 375), (568, 320), (390, 844)] {
    tab.resize(width, height)
    tab.click("Hear {name}")
    keys = tab.bounding_boxes(css(".keys button"))
    if width > height { expect_all_in_view(tab, width, height) }
    expect tab.bounding_boxes(css(".playback > *")).all(box => is_within(box, width, height))
    expect not tab.overflows_horizontally(css("html"))
    tab.press("escape")
    expect tab.bounding_boxes(css(".keys button")) == keys
  }
}

fn expect_saws_and_pads_in_view(tab: BrowserTab) {
  boxes = tab.bounding_boxes(css(".saws button, .pad"))
  expect boxes.size == 12 and boxes.all(box => is_within(box, 1280, 800))
  if tab.count(css(".toast")) > 0 {
    expect not tab.bounding_boxes(css(".toast")).any(toast => boxes.any(box => box.overlaps(toast)))
  }
}

fn expect_last_take_in_view(tab: BrowserTab) {
  (list, row) = (tab.bounding_box(css(".takes ol")), tab.bounding_box(css(".takes li:last-child")))
  expect list.y <= row.y + 0.5 and row.y + row.height <= list.y + list.height + 0.5
  expect is_within(list, 1280, 800)
  expect not tab.bounding_boxes(css(".keys button")).any(key => key.overlaps(row))
}

test "at 1280 by 800, the saws, the pads and the take that was just kept are always in view" {
  set_time_limit(120s)
  tab = open_at(4)
  expect_saws_and_pads_in_view(tab)
  for number in 1..=8 {
    if number == 8 { tab.click("Hear Take 1") }
    record_a_strike(tab)
    expect text_of(tab, ".takes small, .takes li:last-child .take-name")
      == "{number} of 8 | Take {number}"
    expect_last_take_in_view(tab)
    expect_saws_and_pads_in_view(tab)
  }

  // A click fails if its button can't be reached. Each Undo and the refusal of R come in a toast.
  tab.press("r")
  expect_saws_and_pads_in_view(tab)
  for number in 1..=8 {
    for verb in ["Hear", "Play along", "Rename", "Delete"] { tab.click("{verb} Take {number}") }
    expect_saws_and_pads_in_view(tab)
    tab.click("Undo")
    tab.hover("Download Take {number}")
  }
}

test "warnings about takes leave the pads in view, and a new take's own warning shows" {
  set_time_limit(120s)
  tab = open_at(4)
  tab.store_file("takes/damaged", "null".bytes)
  tab.reload()
  for _ in 0..3 { record_a_strike(tab) }
  tab.set_storage_full(true)
  record_a_strike(tab)
  expect tab.count(css(".takes .warning")) == 2
  expect_last_take_in_view(tab)
  expect_saws_and_pads_in_view(tab)
}

test "on a phone, keeping a take doesn't scroll the saw away" {
  (width, height) = each((667, 375), (390, 844))
  tab = open_at(4)
  tab.resize(width, height)
  stage = tab.bounding_box(css(".stage"))
  for _ in 0..4 { record_a_strike(tab) }
  expect tab.count(css(".take-name")) == 4 and tab.bounding_box(css(".stage")) == stage
}
