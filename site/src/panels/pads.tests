import random
import test_tabs { BrowserTab, TabStorageArea, css, open_blank_tab, open_tab, wait }
import ../helpers {
  attribute_of, choose_saw, hold, is_sounding, open_at, set_bend, settings, shown_bend, slide_to,
  text_of,
}
import ../rules/saw { Saw }
import ../speaker { Audio }

with test_tabs, Audio = helpers.Muted {}

fn settings_note_and_shape(tab: BrowserTab) -> Text {
  wait(700ms)
  settings(tab) + text_of(tab, ".readout") + attribute_of(tab, ".edge", "points")
}

fn first_pads(tab: BrowserTab) -> Text { tab.texts(css(".pad span"))[..3].join(", ") }

test "a saved bend comes back exactly, after other bends, another saw and a reload" {
  tab = open_tab("/")
  set_bend(tab, 305, 450)
  before = settings_note_and_shape(tab)
  tab.click("Save to pad 2")
  expect first_pads(tab) == "Save, A♯5 +21, Save"

  choose_saw(tab, "Timber")
  expect first_pads(tab) == "Save, Save, Save"
  set_bend(tab, 200, 700)
  tab.press("3")
  set_bend(tab, 100, 0)
  tab.press("2")
  expect first_pads(tab) == "Save, Clank, A4 +15"

  choose_saw(tab, "Carpenter")
  tab.press("2")
  expect settings_note_and_shape(tab) == before
  tab.reload()
  expect settings_note_and_shape(tab) != before
  tab.click("Pad 2: A♯5 +21")
  expect settings_note_and_shape(tab) == before
}

test "saving in the middle of a glide or a tremble keeps the settings that are shown" {
  tab = open_tab("/")
  tab.key_down("w")
  tab.type("Dip", "400")
  wait(50ms)
  tab.press("8")
  set_bend(tab, 0, 500)
  tab.press("8")
  expect settings(tab) == "40.0° | 70.0%"
}

test "a ringing note slides to a saved bend" {
  tab = open_tab("/")
  tab.press("1")
  set_bend(tab, 305, 450)
  tab.press("s")
  tab.press("1")
  wait(1s)
  expect is_sounding(tab) and text_of(tab, ".note") == "F♯5"
}

test "a pad takes the saw back from the ghost" {
  tab = open_tab("/")
  set_bend(tab, 305, 450)
  edge = attribute_of(tab, ".edge", "points")
  tab.press("1")
  tab.click("Hear Greensleeves")
  wait(500ms)
  expect attribute_of(tab, ".edge", "points") != edge
  tab.press("1")
  wait(1s)
  expect attribute_of(tab, ".edge", "points") == edge
}

test "Undo puts a cleared bend back on its own saw" {
  tab = open_tab("/")
  tab.press("1")
  tab.click("Clear pad 1")
  expect first_pads(tab) == "Save, Save, Save"
  choose_saw(tab, "Needle")
  tab.click("Undo")
  expect first_pads(tab) == "Save, Save, Save"
  choose_saw(tab, "Carpenter")
  expect first_pads(tab) == "F♯5, Save, Save"
}

test "Undo doesn't replace a bend that another tab has saved since" {
  (tab, other) = (open_tab("/"), open_tab("/"))
  tab.press("1")
  tab.click("Clear pad 1")
  set_bend(other, 305, 450)
  other.press("1")
  tab.click("Undo")
  expect first_pads(tab) == "A♯5 +21, Save, Save"
  expect tab.is_visible("Pad 1 has a newer bend, which was kept.")
}

// The presses are too far apart for the page to drop the second as part of a double click.
fn press_twice(tab: BrowserTab) {
  for _ in 0..2 {
    tab.pointer_down()
    tab.pointer_up()
    wait(700ms)
  }
}

test "a player who hits a pad's × by mistake, and tries again, can still undo it" {
  tab = open_tab("/")
  tab.press("1")
  set_bend(tab, 305, 450)
  tab.point_at("Clear pad 1", 12.0, 12.0)
  press_twice(tab)
  tab.click("Undo")
  expect first_pads(tab) == "F♯5, Save, Save"
}

test "no place on a pad loses its bend by being pressed twice" {
  set_time_limit(120s)
  tab = open_at(4)
  tab.resize(each(1280, 360), 1400)
  tab.press("1")
  pad = tab.bounding_box("Pad 1: F♯5")
  for across in [0.1, 0.5, 0.75, 0.9] {
    for down in [0.15, 0.4, 0.85] {
      slide_to(tab, 305, 450)
      tab.point_at(css(".pads div:first-of-type"), across * pad.width, down * pad.height)
      press_twice(tab)
      if tab.is_visible("Undo") { tab.click("Undo") }
      tab.press("1")
      expect shown_bend(tab) == Bend { dip: 200, curl: 700 }
    }
  }
}

test "clearing a pad by the keyboard leaves the focus with the pads" {
  tab = open_tab("/")
  tab.press("1")
  tab.press_in("Clear pad 1", "enter")
  expect tab.is_disabled("Clear pad 1") and tab.is_focused(css(".pads"))
}

test "a stored bend is used only if it's within the settings' limits" {
  (dip, expected) = each((200, "F♯5, Save, Save"), (9000, "Save, Save, Save"))
  tab = open_tab("/")
  tab.store(
    each(TabStorageArea.local, TabStorageArea.unsent),
    "bends",
    `{"bends":[[["carpenter",1],{"dip":DIP,"curl":700}]]}`.replace("DIP", "{dip}"),
  )
  tab.reload()
  expect first_pads(tab) == expected
}

test "the page says so if the saved bends can't be read, until a new one is saved" {
  area = each(TabStorageArea.local, TabStorageArea.unsent)
  tab = open_tab("/")
  expect tab.count(css(".pads .warning")) == 0
  tab.store(area, "bends", each(`{"bends":[[["carp`, `{"bends":[[["bow",1],{"dip":0,"curl":9}]]}`))
  tab.reload()
  expect tab.has_text(css(".pads .warning"), "Your saved bends couldn't be read.")
  tab.press("1")
  expect tab.count(css(".pads .warning")) == 0 and first_pads(tab) == "F♯5, Save, Save"
}

test "the warning follows another tab's changes, and outlasts a save that the browser refuses" {
  (tab, other) = (open_at(4), open_at(4))
  tab.store(:unsent, "bends", "junk")
  expect tab.has_text(css(".pads .warning"), "Your saved bends couldn't be read.")
  tab.set_storage_full(true)
  tab.press("1")
  expect tab.has_text(css(".pads .warning"), "Your saved bends couldn't be read.")
  tab.set_storage_full(false)
  other.press("2")
  expect tab.count(css(".pads .warning")) == 0
}

test "the bends that an earlier version saved are kept, and stay cleared once they're cleared" {
  tab = open_blank_tab()
  tab.store(:local, "bends", `{"bends":[[["carpenter",1],{"dip":305,"curl":450}]]}`)
  tab.visit("/")
  tab.press("2")
  tab.reload()
  expect first_pads(tab) == "A♯5 +21, F♯5, Save"
  tab.click("Clear pad 1")
  tab.click("Clear pad 2")
  tab.reload()
  expect first_pads(tab) == "Save, Save, Save"
}

fn expect_pads_give(tab: BrowserTab, bends: [(Saw, Int, Bend)]) {
  for (saw, pad, bend) in bends {
    choose_saw(tab, saw.title)
    tab.press("{pad}")
    expect shown_bend(tab) == bend
  }
}

test "a bend that can't be read costs only its own pad" {
  set_time_limit(120s)
  tab = open_tab("/")
  kept: List<(Saw, Int, Bend)> = [
    (Saw.timber, 1, Bend { dip: 111, curl: 555 }),
    (Saw.carpenter, 1, Bend { dip: 300, curl: 800 }),
    (Saw.carpenter, 2, Bend { dip: 305, curl: 450 }),
  ]

  for (saw, pad, bend) in [(Saw.carpenter, 3, Bend { dip: 123, curl: 600 })] + kept {
    choose_saw(tab, saw.title)
    slide_to(tab, bend.dip, bend.curl)
    tab.press("{pad}")
  }

  stored = tab.stored(:unsent, "bends") else panic("nothing was stored")
  tab.store(:unsent, "bends", none)
  tab.store(
    each(TabStorageArea.unsent, TabStorageArea.local),
    "bends",
    stored.replace("123", "9999"),
  )
  tab.reload()
  expect first_pads(tab) == "G♯5 −14, A♯5 +21, Save"
  expect text_of(tab, ".pads .warning") == "Some of your saved bends couldn't be read."
  expect_pads_give(tab, kept)

  fourth = Bend { dip: 44, curl: 444 }
  slide_to(tab, fourth.dip, fourth.curl)
  tab.press("4")
  expect tab.count(css(".pads .warning")) == 0
  tab.reload()
  expect_pads_give(tab, kept + [(Saw.carpenter, 4, fourth)])
  expect tab.is_visible("Save to pad 3") and tab.count(css(".pads .warning")) == 0
}

test "every pad of every saw keeps a bend of its own through a reload" {
  set_time_limit(120s)
  tab = open_tab("/")
  for saw in Saw.all {
    choose_saw(tab, saw.title)
    for pad in 1..=8 {
      slide_to(tab, -pad, Int(saw))
      tab.press("{pad}")
    }
  }

  tab.reload()
  for saw in Saw.all {
    choose_saw(tab, saw.title)
    for pad in 1..=8 {
      tab.click(css(".pads div:nth-of-type({pad}) .pad"))
      expect shown_bend(tab) == Bend { dip: -pad, curl: Int(saw) }
    }
  }
}

type Move = press(Pad) | clear(Pad) | swap_saws | reload

// With two saws and two pads, the moves often meet.
const moves: List<Move> = [
  :press(1), :press(1), :press(8), :press(8), :clear(1), :clear(8), :swap_saws, :reload,
]

// The seeds are fixed, since a page takes minutes to run as many games as would be generated.
test "two tabs' pads agree with one plain table" {
  set_time_limit(120s)
  var dice = random.new(each(1, 2))
  tabs = [open_tab("/"), open_tab("/")]
  var saws = [Saw.carpenter, Saw.carpenter], model = Map<(Saw, Int), Bend>()
  for turn in 0..40 {
    player = dice.below(2)
    (tab, saw) = (tabs[player], saws[player])
    var aim = Bend { dip: turn, curl: 1000 - turn }
    slide_to(tab, aim.dip, aim.curl)
    match moves[dice.below(moves.size)] {
      :press(pad) => {
        tab.press("{pad}")
        aim = model.get_or_insert((saw, pad), aim)
      }
      :clear(pad) => if model.swap_remove((saw, pad)) is not none { tab.click("Clear pad {pad}") }
      :swap_saws => {
        saws[player] = if saw == :carpenter { :needle } else { :carpenter }
        choose_saw(tab, saws[player].title)
      }
      :reload => {
        tab.reload()
        saws[player] = :carpenter
        aim = Bend { dip: 200, curl: 700 }
      }
    }

    expect shown_bend(tab) == aim
    for i, shown in tabs {
      full_pads = List.filled_by(8, at => at + 1).filter(pad => model.has((saws[i], pad)))
      expect shown.texts(css(".pad:not(.vacant) small")) == full_pads.map(pad => "{pad}")
    }
  }
}

fn lit_pads(tab: BrowserTab) -> Text { text_of(tab, ".pad[aria-pressed=true] small") }

test "each pad that holds the present settings is lit, even through a tremble" {
  tab = open_at(20)
  for key in ["1", "2"] { tab.press(key) }
  expect lit_pads(tab) == "1 | 2"
  tab.type("Dip", "201")
  expect lit_pads(tab) == ""
  tab.press("2")
  always(() => lit_pads(tab) == "1 | 2", () => hold(tab, "w", 1s))
}
