import random
import test_tabs { BrowserTab, css, open_tab, wait }
import ../helpers {
  attribute_of, center_of, hide_and_show, hold, hold_knob, is_sounding, millimeters_a_pixel, number,
  open_at, point_to, points_of, set_bend, settings, shown_bend, text_of,
}
import ../rules/lever
import ../rules/vector { Vector }
import ../speaker { Audio }

with test_tabs, Audio = helpers.Muted {}

fn is_knob_at(tab: BrowserTab, x: F64, y: F64) -> Bool {
  wait(700ms)
  (center_of(tab, ".knob") - Vector { x, y }).length() < 3.0
}

test "the knob follows a drag, and stays where it's let go" {
  tab = open_tab("/")
  tab.point_at(css(".stage"), 560.0, 60.0)
  tab.pointer_down()
  expect is_knob_at(tab, 560.0, 60.0)
  tab.point_at(css(".stage"), 480.0, -180.0)
  expect is_knob_at(tab, 480.0, -180.0)
  tab.pointer_up()
  tab.point_at(css(".stage"), 560.0, 60.0)
  expect is_knob_at(tab, 480.0, -180.0)
}

test "taking the knob by its rim doesn't change the bend" {
  tab = open_tab("/")
  (knob, before) = (center_of(tab, ".knob"), settings(tab))
  tab.point_at(css(".stage"), knob.x + 12.0, knob.y + 12.0)
  tab.pointer_down()
  expect settings(tab) == before
  tab.point_at(css(".stage"), knob.x + 12.0, knob.y + 62.0)
  expect is_knob_at(tab, knob.x, knob.y + 50.0)
}

test "pulling the knob out of reach straightens the S away" {
  tab = open_tab("/")
  tab.point_at(css(".stage"), 690.0, 100.0)
  tab.pointer_down()
  wait(1s)
  expect tab.value("Curl") == "0" and text_of(tab, ".note") == "No S"
}

test "a second finger is ignored, and an interrupted touch lets go" {
  tab = open_tab("/")
  tab.finger_down(css(".stage"), 560.0, 60.0)
  tab.finger_down(css(".stage"), 480.0, -180.0, finger: 2)
  tab.finger_up(finger: 2)
  tab.finger_move(css(".stage"), 560.0, 120.0)
  expect is_knob_at(tab, 560.0, 120.0)
  tab.cancel_touch()
  tab.finger_down(css(".stage"), 480.0, -180.0)
  expect is_knob_at(tab, 480.0, -180.0)
}

test "a pad's bend outlasts a slip of the held knob, and the drag carries on from it" {
  tab = open_tab("/")
  set_bend(tab, 300, 800)
  tab.press("1")
  (pad_knob, pixel) = (center_of(tab, ".knob"), millimeters_a_pixel(tab))
  set_bend(tab, 200, 700)
  start = hold_knob(tab)
  tab.press("1")
  for slip in [1.0, -3.0] {
    point_to(tab, start + Vector { x: slip * pixel })
    expect settings(tab) == "30.0° | 80.0%"
  }

  point_to(tab, start + Vector { y: -20.0 * pixel })
  expect is_knob_at(tab, pad_knob.x, pad_knob.y - 20.0 * pixel)
  tab.press("1")
  tab.pointer_up()
  wait(700ms)
  expect settings(tab) == "30.0° | 80.0%"
  expect text_of(tab, ".note, .cents") == "G♯5 | 14 cents flat"
}

test "E's bend outlasts a slip of the held knob" {
  tab = open_tab("/")
  set_bend(tab, 215, 700)
  expect text_of(tab, ".note, .cents") == "F♯5 | 41 cents sharp"
  start = hold_knob(tab)
  tab.press("e")
  point_to(tab, start + Vector { x: millimeters_a_pixel(tab) })
  wait(700ms)
  expect settings(tab) == "19.9° | 70.8%"
  expect text_of(tab, ".note, .cents") == "F♯5 | in tune"
}

type Move = slip | pull | full_pad | empty_pad | ease | slider

// The small moves are the likeliest, so that several come between one setting and the next.
const moves: List<Move> = [:slip, :slip, :slip, :slip, :pull, :full_pad, :empty_pad, :ease, :slider]

// The seeds are fixed, since a page takes minutes to run as many drags as would be generated.
test "whatever sets the bend in a drag, it stays for 4 pixels and then moves as the pointer has" {
  set_time_limit(120s)

  // The narrow window is tall, so that going to a slider doesn't scroll the saw away.
  (seed, width, height) = each((1, 1280, 800), (2, 390, 1500))
  var dice = random.new(seed)
  tab = open_at(4)
  tab.resize(width, height)
  tab.press("1")
  pixel = millimeters_a_pixel(tab)
  var pointer = hold_knob(tab)
  tab.press("1")

  // `origin` is where the pointer was when the bend was last set, to `bend`.
  var origin = pointer, bend = shown_bend(tab), has_left = false
  var next_pad = 2
  for _ in 0..50 {
    move = moves[dice.below(moves.size)]
    match move {
      :slip | :pull => {
        pixels = (if move == :slip { 3.0 } else { 12.0 }) * dice.float()
        pointer += Vector.at_angle(6.3 * dice.float()) * (pixels * pixel)
        point_to(tab, pointer)
        if (pointer - origin).length() > 4.0 * pixel { has_left = true }
      }
      :empty_pad => if next_pad <= 8 {
        tab.press("{next_pad}")
        next_pad += 1
      }
      :full_pad => tab.press("1")
      :ease => tab.press("e")
      :slider => tab.type("Dip", "{150 + dice.below(100)}")
    }

    if move is :full_pad | :ease | :slider {
      (origin, bend, has_left) = (pointer, shown_bend(tab), false)
    }

    expect has_left or shown_bend(tab) == bend
    moved = lever.knob_at(:carpenter, shown_bend(tab)) - lever.knob_at(:carpenter, bend)
    expect not has_left or (moved - (pointer - origin)).length() < 1.0
  }
}

test "putting the knob on a drawn fret sounds that fret's note, and lights it" {
  tab = open_tab("/")
  for name in ["C5", "G5", "C6"] {
    point = points_of(tab, ".fret[data-note={name}]")[4]
    point_to(tab, point)
    tab.pointer_down()
    tab.pointer_up()
    wait(700ms)
    expect text_of(tab, ".note") == name and text_of(tab, ".fret-name.nearest") == name
    expect tab.attribute(css(".fret.nearest"), "data-note") == name
  }
}

test "the ghost comes with the note, fades with it and goes with it" {
  tab = open_at(10)
  expect tab.count(css(".ghost")) == 0
  tab.press("s")
  expect number(attribute_of(tab, ".ghost", "opacity")) > 0.95
  wait(7s)
  expect 0.3 < number(attribute_of(tab, ".ghost", "opacity")) < 0.5
  wait(8s)
  expect tab.count(css(".ghost, .clank")) == 0
}

test "an arch that's struck or bowed shows a clank, and no ghost" {
  tab = open_tab("/")
  set_bend(tab, 300, 0)
  hold(tab, each("s", "space"), 300ms)
  expect tab.count(css(".clank")) == 1 and tab.count(css(".ghost")) == 0
}

test "hiding the tab lets go of the knob, and a new press drags it as usual" {
  tab = open_at(10)
  (knob, pixel) = (hold_knob(tab), millimeters_a_pixel(tab))
  hide_and_show(tab)
  tab.press("s")
  point_to(tab, knob + Vector { x: 100.0 * pixel })
  wait(1s)
  expect settings(tab) == "20.0° | 70.0%" and is_sounding(tab)
  tab.pointer_up()
  point_to(tab, hold_knob(tab) + Vector { y: 50.0 })
  expect is_knob_at(tab, knob.x, knob.y + 50.0)
}
