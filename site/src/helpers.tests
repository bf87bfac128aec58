// Ways for the page tests to play the page, and to read it back.
import test_tabs { BrowserTab, css, open_tab, wait }
import ./rules/bend { Bend }
import ./rules/vector { Vector }
import ./speaker { Audio }

pub data Muted {}

pub Muted is Audio {
  fn state(self) -> Audio.state { :muted }
}

pub fn slide_to(tab: BrowserTab, dip: Int, curl: Int) {
  tab.type("Dip", "{dip}")
  tab.type("Curl", "{curl}")
}

// This also waits for the blade to get there.
pub fn set_bend(tab: BrowserTab, dip: Int, curl: Int) {
  slide_to(tab, dip, curl)
  wait(1s)
}

// The figures beside the sliders, such as "20.0° | 70.0%".
pub fn settings(tab: BrowserTab) -> Text { text_of(tab, ".figure") }

// Where the sliders themselves stand, for a test that calculates with it.
pub fn shown_bend(tab: BrowserTab) -> Bend {
  (some(dip), some(curl)) =
    (tab.value("Dip").to_int(), tab.value("Curl").to_int()) else panic("a slider has no number")
  Bend { dip, curl }
}

pub fn text_of(tab: BrowserTab, selector: Str) -> Text { tab.texts(css(selector)).join(" | ") }

pub fn number(text: Str) -> F64 { text.to_float() else panic("that isn't a number") }

pub fn attribute_of(tab: BrowserTab, selector: Str, name: Str) -> Text {
  tab.attribute(css(selector), name) else panic("the element lacks that attribute")
}

pub fn center_of(tab: BrowserTab, circle: Str) -> Vector {
  Vector { x: number(attribute_of(tab, circle, "cx")), y: number(attribute_of(tab, circle, "cy")) }
}

pub fn points_of(tab: BrowserTab, polyline: Str) -> List<Vector> {
  attribute_of(tab, polyline, "points").split(' ').list().map(pair => {
    (x, y) = pair.cut(',')
    Vector { x: number(x), y: number(y else "") }
  })
}

pub fn hold(tab: BrowserTab, key: Str, time: Duration) {
  tab.key_down(key)
  wait(time)
  tab.key_up(key)
}

pub fn millimeters_a_pixel(tab: BrowserTab) -> F64 {
  box = tab.bounding_box(css(".stage"))
  max(880.0 / box.width, 715.0 / box.height)
}

pub fn point_to(tab: BrowserTab, point: Vector) { tab.point_at(css(".stage"), point.x, point.y) }

// Returns where the knob was taken.
pub fn hold_knob(tab: BrowserTab) -> Vector {
  knob = center_of(tab, ".knob")
  point_to(tab, knob)
  tab.pointer_down()
  knob
}

pub fn is_sounding(tab: BrowserTab) -> Bool { tab.count(css(".alive")) == 1 }

pub fn is_bowing(tab: BrowserTab) -> Bool {
  wait(100ms)
  tab.count(css(".bow.drawn")) == 1
}

pub fn hide_and_show(tab: BrowserTab) {
  tab.hide()
  tab.show()
}

pub fn choose_saw(tab: BrowserTab, title: Str) { tab.click(css(".saws button", showing: title)) }

// Each take's name and length.
pub fn take_list(tab: BrowserTab) -> Text { text_of(tab, ".take-name, .take-length") }

pub fn is_recording(tab: BrowserTab) -> Bool { tab.is_visible("Stop recording") }

// Records a strike, and then a second of its note.
pub fn record_a_strike(tab: BrowserTab) {
  for key in ["r", "s"] { tab.press(key) }
  wait(1s)
  tab.press("r")
}

// The page's own frames take most of a test's time.
pub fn open_at(frame_rate: Int) -> BrowserTab {
  tab = open_tab("/")
  tab.set_frame_rate(frame_rate)
  tab
}

pub fn saw_and_settings(tab: BrowserTab) -> Text {
  "{text_of(tab, ".saws [aria-pressed=true] span")} | {settings(tab)}"
}

// Saves G♯5 to pad 1, and records a take of five seconds: a strike of F♯5 at 1 second, and a glide
// to the pad at 3.
pub fn record_the_glide(tab: BrowserTab) {
  set_bend(tab, 300, 800)
  tab.press("1")
  set_bend(tab, 200, 700)
  for (key, time) in [("r", 1s), ("s", 2s), ("1", 2s)] {
    tab.press(key)
    wait(time)
  }

  tab.press("r")
}
