// Pressing buttons with a finger, while others are down.
import test_tabs { BrowserTab, css, open_blank_tab, wait }
import ./helpers {
  center_of, is_bowing, is_recording, is_sounding, millimeters_a_pixel, set_bend, settings,
  take_list, text_of,
}
import ./speaker { Audio }

with test_tabs, Audio = helpers.Muted {}

const phones = [(844, 390), (390, 844)]

fn open_touch_screen(width: Int, height: Int) -> BrowserTab {
  tab = open_blank_tab()
  tab.add_touch_screen()
  tab.resize(width, height)
  tab.visit("/")
  tab.set_frame_rate(10)
  tab
}

fn put_down(tab: BrowserTab, target: Str, finger: Int) {
  tab.finger_down(target, 15.0, 15.0, finger: finger)
}

fn tap_with_another_finger(tab: BrowserTab, target: Str) {
  put_down(tab, target, 2)
  tab.finger_up(finger: 2)
}

test "a second finger strikes once, and the first goes on to bend the note" {
  set_time_limit(120s)
  (width, height) = each(phones)
  tab = open_touch_screen(width, height)
  knob = center_of(tab, ".knob")
  tab.finger_down(css(".stage"), knob.x, knob.y)
  tap_with_another_finger(tab, "Strike")
  wait(1s)
  expect is_sounding(tab) and tab.texts(css(".readout dd"))[0] == "742.2 Hz"
  tab.finger_move(css(".stage"), knob.x, knob.y + 20.0 * millimeters_a_pixel(tab))
  wait(1s)
  expect text_of(tab, ".note") == "G5"
  tab.finger_up()
  wait(1s)
  expect text_of(tab, ".alive dd") == "3.0 s"
}

test "a second finger starts and stops a recording, and the bow sings throughout" {
  set_time_limit(120s)
  (width, height) = each(phones)
  tab = open_touch_screen(width, height)
  put_down(tab, "Hold to bow", 1)
  wait(1s)
  tap_with_another_finger(tab, "Record")
  wait(2s)
  expect is_recording(tab)
  tap_with_another_finger(tab, "Stop recording")
  expect take_list(tab) == "Take 1 | 0:02" and not is_recording(tab)
  expect text_of(tab, ".alive dd") == "3.0 s" and is_bowing(tab)
  tab.finger_up()
  tab.tap("Record")
  wait(1s)
  expect is_recording(tab)
}

test "on a tablet, a second finger presses a pad and a switch while the first bows" {
  set_time_limit(120s)
  tab = open_touch_screen(1280, 800)
  set_bend(tab, 300, 800)
  tab.press("1")
  set_bend(tab, 200, 700)
  put_down(tab, "Hold to bow", 1)
  tap_with_another_finger(tab, "Pad 1: G♯5 −14")
  expect settings(tab) == "30.0° | 80.0%" and is_bowing(tab)
  tap_with_another_finger(tab, "Guide my bow")
  expect tab.attribute("Guide my bow", "aria-pressed") == "true" and is_bowing(tab)
}

test "a swipe that begins on an empty pad scrolls the page, and leaves the pad empty" {
  tab = open_touch_screen(390, 844)
  put_down(tab, "Save to pad 1", 1)
  top = tab.bounding_box(css("h1")).y
  tab.finger_move("Save to pad 1", 15.0, -100.0)
  tab.finger_up()
  expect tab.bounding_box(css("h1")).y < top - 50.0 and tab.count(css(".pad.vacant")) == 8
}

type Way = mouse | enter | one_finger | beside_the_knob | beside_the_bow | before_another_finger

// The finger that holds something is still holding it after the tap.
fn press(tab: BrowserTab, target: Str, way: Way) {
  match way {
    :mouse => tab.click(target)
    :enter => tab.press_in(target, "enter")
    :one_finger => tab.tap(target)
    :beside_the_knob => {
      knob = center_of(tab, ".knob")
      tab.finger_down(css(".stage"), knob.x, knob.y)
      tap_with_another_finger(tab, target)
      expect tab.count(css(".stage.held")) == 1
    }
    :beside_the_bow => {
      put_down(tab, "Hold to bow", 1)
      tap_with_another_finger(tab, target)
      expect tab.attribute("Hold to bow", "aria-pressed") == "true"
    }
    :before_another_finger => {
      put_down(tab, target, 2)
      put_down(tab, "Tremble", 1)
      tab.finger_up(finger: 2)
      expect tab.attribute("Tremble", "aria-pressed") == "true"
    }
  }

  if way is not :mouse | :enter | :one_finger { tab.finger_up() }
  wait(300ms)
}

test "each kind of button acts once, however it's pressed" {
  set_time_limit(120s)
  way = each(Way.all)
  tab = open_touch_screen(1280, 1200)
  press(tab, "Record", way)
  expect is_recording(tab)
  press(tab, "Strike", way)
  expect text_of(tab, ".alive dd") == "0.3 s"
  press(tab, "Stop recording", way)
  expect text_of(tab, ".take-name") == "Take 1" and not is_recording(tab)
  press(tab, "Save to pad 1", way)
  press(tab, "Ease into tune", way)
  expect settings(tab) == "20.0° | 71.6%"
  press(tab, "Pad 1: F♯5", way)
  expect settings(tab) == "20.0° | 70.0%"
  press(tab, "Clear pad 1", way)
  expect tab.count(css(".pad.vacant")) == 8
  press(tab, "Undo", way)
  expect tab.count(css(".pad.vacant")) == 7
  press(tab, css(".saws button", showing: "Tenon"), way)
  expect text_of(tab, ".saws [aria-pressed=true] span") == "Tenon"
  press(tab, "Try Swan Lake", way)
  expect tab.is_visible("Stop Swan Lake")
  press(tab, "Play along Take 1", way)
  expect tab.is_visible("Stop Take 1")
  for switch in ["Guide my bow", "Keep me in tune"] {
    for is_on in [true, false] {
      press(tab, switch, way)
      expect tab.attribute(switch, "aria-pressed") == "{is_on}"
    }
  }
}

type Miss = swipe | swipe_and_back | interruption

test "a touch that isn't a tap presses nothing, alone or beside another" {
  set_time_limit(120s)
  (miss, is_alone) = (each(Miss.all), each(true, false))
  tab = open_touch_screen(1280, 1200)
  (before, knob) = (tab.screen(), center_of(tab, ".knob"))
  tenon = css(".saws button", showing: "Tenon")
  for target in ["Strike", "Record", "Save to pad 1", tenon, "Guide my bow", "Ease into tune"] {
    if not is_alone { tab.finger_down(css(".stage"), knob.x, knob.y) }
    put_down(tab, target, 2)
    if miss != :interruption { tab.finger_move(target, 15.0, -40.0, finger: 2) }
    if miss == :swipe_and_back { tab.finger_move(target, 15.0, 15.0, finger: 2) }
    if miss == :interruption {
      tab.cancel_touch()
    } else {
      tab.finger_up(finger: 2)
      if not is_alone { tab.finger_up() }
    }

    wait(100ms)
    expect tab.screen() == before
  }
}

test "two fingers that scroll the page press nothing, even if one keeps still" {
  tab = open_touch_screen(390, 844)
  put_down(tab, "Save to pad 1", 1)
  put_down(tab, "Save to pad 4", 2)
  tab.finger_move("Save to pad 4", 15.0, -150.0, finger: 2)
  for finger in [1, 2] { tab.finger_up(finger: finger) }
  expect tab.count(css(".pad.vacant")) == 8
}
