import random
import test_tabs { BrowserTab, css, open_tab }
import ../helpers { attribute_of, choose_saw, open_at, set_bend, text_of }
import ../speaker { Audio }

with test_tabs, Audio = helpers.Muted {}

// What comes later in the picture is drawn on top.
fn is_over_the_saw(tab: BrowserTab, selector: Str) -> Bool {
  tab.count(css(":is({selector}) ~ :is(.teeth, .steel, .edge, .lever)")) == 0
    and tab.count(css(".edge ~ :is({selector})")) == tab.count(css(selector))
}

// A line of type is at least a tenth taller than its size.
fn expect_legible_names(tab: BrowserTab) {
  boxes = tab.bounding_boxes(css(".fret-name"))
  for i, box in boxes {
    expect box.height >= 1.1 * 11.0
    expect not boxes[..i].any(other => other.overlaps(box))
  }
}

test "the lit fret is named, though it's a sharp" {
  expect text_of(open_tab("/"), ".fret-name.nearest") == "F♯5"
}

test "the blade hides neither the amber line nor its name" {
  tab = open_tab("/")
  tab.click("Try Swan Lake")
  set_bend(tab, 260, 700)
  expect tab.attribute(css(".fret.wanted"), "data-note") == "A5"
  expect tab.count(css(".fret-name", text: "A5")) == 1
  expect is_over_the_saw(tab, ".fret.wanted, .fret-name")
}

test "on a phone, each saw's names are apart, and large enough to read" {
  tab = open_tab("/")
  tab.resize(390, 844)
  for saw in Saw.all {
    choose_saw(tab, saw.title)
    expect_legible_names(tab)
    expect tab.count(css(".fret-name")) >= 5
  }
}

// The seeds are fixed, since a page takes minutes to run as many bends as would be generated.
test "at any bend and size, the lit fret and the amber one are named, and every name can be read" {
  set_time_limit(120s)
  (width, height) = each((1280, 800), (320, 640), (667, 375))
  var dice = random.new(width)
  tab = open_at(4)
  tab.resize(width, height)
  for saw in Saw.all {
    choose_saw(tab, saw.title)
    tab.click("Try {["Amazing Grace", "Greensleeves", "Swan Lake"][dice.below(3)]}")
    for _ in 0..4 {
      set_bend(tab, dice.between(-120, 460), dice.between(100, 1000))
      for fret in [".fret.nearest", ".fret.wanted"] {
        if tab.count(css(fret)) == 0 { continue }
        expect tab.count(css(".fret-name", text: attribute_of(tab, fret, "data-note"))) == 1
      }

      expect is_over_the_saw(tab, ".fret.nearest, .fret.wanted, .fret-name")
      expect_legible_names(tab)
      if tab.count(css(".spot")) == 0 { continue }
      names = tab.bounding_boxes(css(".fret-name"))
      for box in tab.bounding_boxes(css(".spot .mark, .spot text")) {
        expect not names.any(name => name.overlaps(box))
      }
    }
  }
}
