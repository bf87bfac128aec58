// The switch that presses E for the player.
import test_tabs { BrowserTab, css, wait }
import ./helpers {
  center_of, choose_saw, hold_knob, is_sounding, millimeters_a_pixel, number, open_at, point_to,
  record_the_glide, set_bend, settings, shown_bend, text_of,
}
import ./rules/lever
import ./rules/tuning { tuned }
import ./rules/vector { Vector }
import ./speaker { Audio }

with test_tabs, Audio = helpers.Muted {}

const switch = "Keep me in tune"

fn pitch(tab: BrowserTab) -> Text { tab.texts(css(".readout dd"))[0] }
fn is_silent(tab: BrowserTab) -> Bool { tab.count(css(".alive, .clank")) == 0 }

fn open_in_tune() -> BrowserTab {
  tab = open_at(20)
  tab.click(switch)
  set_bend(tab, 215, 700)
  expect settings(tab) == "19.9° | 70.8%" and pitch(tab) == "740.2 Hz"
  tab
}

test "the switch starts off, and once it's on, a bend eases after half a second and stays" {
  tab = open_at(20)
  expect tab.attribute(switch, "aria-pressed") == "false"
  set_bend(tab, 215, 700)
  wait(1s)
  expect settings(tab) == "21.5° | 70.0%" and text_of(tab, ".cents") == "41 cents sharp"
  tab.click(switch)
  wait(450ms)
  expect settings(tab) == "21.5° | 70.0%" and tab.attribute(switch, "aria-pressed") == "true"
  for time in [150ms, 900ms, 5s] {
    wait(time)
    expect settings(tab) == "19.9° | 70.8%" and is_silent(tab)
  }

  tab.reload()
  expect tab.attribute(switch, "aria-pressed") == "false"
}

test "a ringing note glides into tune and rings on, with no clank and no second knock" {
  tab = open_in_tune()
  tab.press("s")
  tab.type("Dip", "260")
  wait(450ms)
  expect text_of(tab, ".note, .cents") == "G5 | 39 cents sharp"
  wait(1550ms)
  expect settings(tab) == "24.4° | 72.1%" and pitch(tab) == "783.9 Hz"
  expect text_of(tab, ".alive dd") == "2.0 s" and tab.count(css(".clank")) == 0
}

test "bowing, striking and trembling don't hold it up" {
  set_time_limit(120s)
  tab = open_in_tune()
  for key in ["space", "w"] { tab.key_down(key) }
  tab.type("Dip", "260")
  for _ in 0..3 {
    tab.press("s")
    wait(200ms)
  }

  var heard = List<F64>()
  for _ in 0..30 {
    expect settings(tab) == "24.4° | 72.1%" and is_sounding(tab)
    wait(50ms)
    heard.push(number(pitch(tab).replace(" Hz", "")))
  }

  around = heard[10..].sorted()
  expect around[0] < 780.0 and around[19] > 788.0 and (around.sum() / 20.0).is_near(783.9, 1.0)
}

test "a slide that keeps moving is left alone until it stops" {
  set_time_limit(120s)
  tab = open_in_tune()
  for dip in 200..=214 {
    tab.type("Dip", "{dip}")
    wait(200ms)
    expect shown_bend(tab).dip == dip and shown_bend(tab).curl == 708
  }

  wait(1s)
  expect settings(tab) == "19.8° | 70.0%"
}

test "a held knob eases, outlasts a slip, carries on from there, and eases again" {
  set_time_limit(120s)
  tab = open_in_tune()
  pixel = millimeters_a_pixel(tab)
  var pointer = hold_knob(tab) + Vector { y: 12.0 }
  point_to(tab, pointer)
  for is_let_go in [false, false, true] {
    (rested, eased) = (shown_bend(tab), tuned(:carpenter, shown_bend(tab)))
    expect eased != rested
    if is_let_go { tab.pointer_up() }
    wait(1s)
    expect shown_bend(tab) == eased
    point_to(tab, pointer + Vector { x: 3.0 * pixel })
    expect shown_bend(tab) == eased
    if is_let_go { break }
    pull = Vector { y: 20.0 * pixel }
    pointer += pull
    point_to(tab, pointer)
    moved = lever.knob_at(:carpenter, shown_bend(tab)) - lever.knob_at(:carpenter, eased)
    expect (moved - pull).length() < 1.0
  }
}

test "another saw starts the half second afresh, and is eased in silence" {
  tab = open_in_tune()
  choose_saw(tab, "Tenon")
  wait(300ms)
  choose_saw(tab, "Needle")
  wait(400ms)
  expect text_of(tab, ".note, .cents") == "E6 | 22 cents sharp"

  // This isn't another saw.
  choose_saw(tab, "Needle")
  wait(200ms)
  expect settings(tab) == "19.1° | 71.1%"
  wait(1s)
  expect pitch(tab) == "1318.5 Hz" and is_silent(tab)
}

test "a blade with no S is left alone, and a knob that holds it isn't pinned" {
  tab = open_in_tune()
  tab.type("Curl", "0")
  wait(2s)
  expect settings(tab) == "19.9° | 0.0%" and text_of(tab, ".note") == "No S" and is_silent(tab)
  point_to(tab, Vector { x: 690.0, y: 100.0 })
  tab.pointer_down()
  wait(1s)
  point_to(tab, Vector { x: 560.0, y: 60.0 })
  wait(400ms)
  expect (center_of(tab, ".knob") - Vector { x: 560.0, y: 60.0 }).length() < 3.0
}

test "turning the switch off leaves the bend where it is, and E still works" {
  tab = open_in_tune()
  tab.type("Dip", "260")
  wait(200ms)
  tab.click(switch)
  wait(2s)
  expect settings(tab) == "26.0° | 70.8%"
  tab.press("e")
  expect settings(tab) == "24.4° | 72.1%"
}

type Change = bend | saw | switch

test "a pad's bend stays exactly, until the bend or the saw changes or the switch goes on anew" {
  set_time_limit(120s)
  tab = open_in_tune()

  // The pad is saved before the bend has rested.
  tab.type("Dip", "260")
  tab.press("1")
  wait(1s)
  expect settings(tab) == "24.4° | 72.1%"
  for way in Change.all {
    Log.line("trying {way.name}")
    tab.type("Dip", "100")
    wait(200ms)
    for key in ["1", "s"] { tab.press(key) }
    wait(1500ms)
    expect settings(tab) == "26.0° | 70.8%" and text_of(tab, ".cents") == "39 cents sharp"
    match way {
      :bend => for dip in ["261", "260"] { tab.type("Dip", dip) }
      :saw => for saw in ["Tenon", "Carpenter"] { choose_saw(tab, saw) }
      :switch => for _ in 0..2 { tab.click(switch) }
    }

    wait(700ms)
    expect settings(tab) == "24.4° | 72.1%"
  }
}

test "a take is heard as it was played, and ends on its own settings" {
  set_time_limit(120s)
  tab = open_at(10)
  record_the_glide(tab)
  tab.click(switch)
  tab.click("Hear Take 1")
  wait(2800ms)
  expect settings(tab) == "20.0° | 70.0%"
  for _ in 0..2 { tab.click(switch) }
  wait(2s)
  expect tab.is_visible("Stop Take 1") and settings(tab) == "30.0° | 80.0%"
  wait(2s)
  expect tab.is_visible("Hear Take 1") and settings(tab) == "30.0° | 80.0%"

  // A player who takes over has the saw, and half a second.
  tab.click("Hear Take 1")
  wait(2s)
  tab.press("s")
  wait(300ms)
  expect settings(tab) == "20.0° | 70.0%"
  wait(400ms)
  expect settings(tab) == "20.0° | 71.6%"
}

test "a recording keeps an easing, and the player is eased beside a take that's played along" {
  set_time_limit(120s)
  tab = open_in_tune()
  for key in ["r", "s"] { tab.press(key) }
  tab.type("Dip", "260")
  wait(1500ms)
  tab.press("r")
  tab.click("Play along Take 1")
  set_bend(tab, 215, 700)
  expect tab.is_visible("Stop Take 1") and settings(tab) == "19.9° | 70.8%"
  tab.click(switch)
  tab.click("Hear Take 1")
  wait(400ms)
  expect settings(tab) == "26.0° | 70.8%"
  wait(300ms)
  expect settings(tab) == "24.4° | 72.1%"
}

test "it leaves the ghost to its tune, and helps a player who tries one" {
  set_time_limit(120s)
  tab = open_in_tune()
  tab.type("Dip", "260")
  tab.click("Hear Swan Lake")
  wait(200ms)
  first_note = settings(tab)
  wait(1200ms)
  expect tab.is_visible("The ghost is playing Swan Lake.") and settings(tab) == first_note

  // This is too sharp to count as the first note.
  tab.click("Try Greensleeves")
  tab.click(switch)
  set_bend(tab, 68, 700)
  tab.press("s")
  wait(1s)
  expect text_of(tab, ".note, .cents") == "D5 | 41 cents sharp"
  expect tab.is_visible("Greensleeves: sound the amber line. 18 to go.")
  tab.click(switch)
  wait(1500ms)
  expect tab.is_visible("Greensleeves: sound the amber line. 17 to go.")
}

test "a tab that was hidden comes back at the same bend, and only then has its half second" {
  tab = open_in_tune()
  tab.type("Dip", "260")
  tab.press("1")
  is_from_pad = each(false, true)
  if is_from_pad { tab.press("1") }
  tab.hide()
  wait(5s)
  tab.show()
  wait(400ms)
  expect settings(tab) == "26.0° | 70.8%"
  wait(300ms)
  expect settings(tab) == (if is_from_pad { "26.0° | 70.8%" } else { "24.4° | 72.1%" })
}

test "at the edge of the S, it goes round a corner and outwaits a tremble, with no clank" {
  set_time_limit(120s)
  tab = open_at(60)
  (saw, dip, curl, is_trembling, end) =
    each(("Tenon", -118, 400, false, "-12.0° | 41.8%"), ("Needle", 0, 143, true, "0.0° | 0.1%"))
  choose_saw(tab, saw)
  set_bend(tab, dip, curl)
  if is_trembling { tab.key_down("w") }
  tab.click(switch)
  wait(450ms)
  tab.press("s")
  if is_trembling {
    wait(500ms)
    expect shown_bend(tab).curl == curl and is_sounding(tab)
    tab.key_up("w")
  }

  wait(400ms)
  expect settings(tab) == end and tab.count(css(".clank")) == 0
}

test "a tremble that only just keeps the S sings on, and the bend eases once it stops" {
  set_time_limit(120s)
  tab = open_at(20)
  (saw, curl, end) =
    each(("Carpenter", 322, "31.8%"), ("Tenon", 313, "30.3%"), ("Needle", 315, "31.2%"))
  choose_saw(tab, saw)
  tab.click("Guide my bow")
  set_bend(tab, -90, curl)
  for key in ["space", "w"] { tab.key_down(key) }
  wait(500ms)
  always(
    () => tab.count(css(".spot .mark, .alive")) == 2 and tab.count(css(".clank")) == 0,
    () => {
      tab.click(switch)
      wait(4s)
      expect shown_bend(tab).curl == curl
      tab.key_up("w")
      wait(1s)
    },
  )

  expect settings(tab) == "-9.0° | {end}"
  expect saw != "Carpenter" or (text_of(tab, ".note") == "C4" and pitch(tab) == "261.9 Hz")
}
