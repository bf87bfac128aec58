import test_tabs { BrowserTab, css, wait }
import ../../../test/protractor
import ../helpers { center_of, choose_saw, number, open_at, points_of, set_bend, slide_to }
import ../speaker { Audio }

with test_tabs, Audio = helpers.Muted {}

// Checks the mark and the readout against the edge that's drawn, and returns where the mark is.
fn checked_mark(tab: BrowserTab) -> Vector? {
  reversals = protractor.reversals(points_of(tab, ".edge"))
  expect tab.count(css(".spot .mark")) == reversals.size
  found = try reversals.first()
  mark = center_of(tab, ".spot .mark")
  expect (mark - found.point).length() < 0.001
  expect center_of(tab, ".spot .halo") == mark
  (centimeters, _) = tab.texts(css(".readout dd"))[2].cut(' ')
  expect number(centimeters).is_near(found.place / 10.0, 0.0501)
  mark
}

// Checks each of the next frames, at 20 a second, and returns how many of them moved the mark.
fn checked_moves(tab: BrowserTab, frames: Int) -> Int {
  var last = checked_mark(tab), moves = 0
  for _ in 0..frames {
    wait(50ms)
    mark = checked_mark(tab)
    if mark != last { moves += 1 }
    last = mark
  }

  moves
}

fn open_with(saw: Saw) -> BrowserTab {
  tab = open_at(20)
  choose_saw(tab, saw.title)
  tab
}

test "the mark keeps to the reversal in a glide, and as the S is lost and found" {
  set_time_limit(120s)
  tab = open_with(each(Saw.all))
  for (dip, curl, has_spot) in [
    (460, 60, true), (300, 0, false), (-100, 1000, true), (-120, 100, false),
  ] {
    slide_to(tab, dip, curl)
    expect checked_moves(tab, 10) >= 2
    expect (checked_mark(tab) is not none) == has_spot
  }
}

test "the mark keeps to the reversal in a tremble" {
  tab = open_with(each(Saw.all))
  tab.key_down("w")
  expect checked_moves(tab, 10) >= 8
}

test "the mark is at the new saw's reversal as soon as it's chosen, even in a glide" {
  tab = open_with(:needle)
  tab.type("Dip", each("200", "460"))
  for saw in Saw.all {
    before = checked_mark(tab)
    choose_saw(tab, saw.title)
    expect checked_mark(tab) != before
    _ = checked_moves(tab, 1)
  }
}

test "the mark comes and goes with the saw, at a bend that's an S on only some" {
  tab = open_with(:carpenter)
  set_bend(tab, 460, 15)
  for (title, has_spot) in [("Tenon", true), ("Needle", false)] {
    choose_saw(tab, title)
    expect (checked_mark(tab) is not none) == has_spot
  }
}
