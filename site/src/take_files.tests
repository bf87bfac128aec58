import test_tabs { BrowserTab, css, wait }
import ./helpers { is_sounding, open_at, record_a_strike, take_list, text_of }
import ./rules/bend { Bend }
import ./rules/instrument { Instrument }
import ./rules/moves { pack }
import ./rules/performance { Performance }
import ./speaker { Audio }

with test_tabs, Audio = helpers.Muted {}

// A strike, and a second of its note.
fn stored_text(number: Int) -> Text {
  start = Instrument(:carpenter, Bend { dip: 200, curl: 700 }).pose()
  performance = Performance { start, moves: [pack(100, :strike)], length_ms: 1000 }
  json.encode(Take { name: "Take {number}", rank: number, performance })
}

fn numbers(tab: BrowserTab) -> Text { tab.texts(css(".take-name")).join("").replace("Take ", "") }

fn damages_of(text: Str) -> List<List<u8>> {
  texts: List<Text> = [
    "",
    "null",
    text[..text.size / 2],
    text.replace("carpenter", "hacksaw"),
    text.replace(`"dip":200`, `"dip":9000`),
    text.replace(`"speed":0`, `"speed":-1`),
    text.replace(`"level":0`, `"level":7`),
    text.replace("10000000000", "10090000000"),
    text.replace(`"length_ms":1000`, `"length_ms":999999999`),
  ]

  texts.map(it => it.into_bytes()) + [[0xff, 0xfe]]
}

test "a damaged take costs only itself, with a warning, until it's discarded" {
  set_time_limit(120s)
  tab = open_at(4)
  tab.press("1")
  for number in 1..=8 { tab.store_file("takes/{number}", stored_text(number).bytes) }
  tab.reload()
  expect numbers(tab) == "12345678" and tab.count(css(".warning")) == 0
  for damaged in damages_of(stored_text(3)) {
    tab.store_file("takes/3", damaged)
    tab.reload()
    expect numbers(tab) == "1245678" and text_of(tab, ".warning") == "1 take couldn't be read."
    expect tab.is_visible("Pad 1: F♯5")
  }

  record_a_strike(tab)
  expect numbers(tab) == "12456783" and tab.stored_file("takes/3") is not none
  tab.click("Discard what can't be read")
  tab.reload()
  expect numbers(tab) == "12456783" and tab.count(css(".warning")) == 0
}

test "a take that the browser won't store can be played, and costs no other take or bend" {
  tab = open_at(4)
  tab.press("1")
  record_a_strike(tab)
  tab.set_storage_full(true)
  record_a_strike(tab)
  expect tab.is_visible(
    "This browser wouldn't store the change to your takes. It lasts until you close the page."
  )
  expect tab.texts(css(".takes li", showing: "Not stored")).map(row => row[..6]) == ["Take 2"]

  // Another tab's change has the files read again.
  tab.set_storage_full(false)
  tab.store_file("takes/other", stored_text(7).bytes)
  tab.click("Hear Take 2")
  wait(500ms)
  expect numbers(tab) == "712" and tab.is_visible("Stop Take 2") and is_sounding(tab)
  tab.reload()
  expect numbers(tab) == "71" and tab.is_visible("Pad 1: F♯5")
}

test "a refused take is stored once another has been deleted to make room" {
  tab = open_at(4)
  record_a_strike(tab)
  tab.set_storage_full(true)
  record_a_strike(tab)
  tab.set_storage_full(false)
  tab.click("Delete Take 1")
  expect tab.count(css(".takes .warning")) == 0
  tab.reload()
  expect numbers(tab) == "2"
}

test "two tabs that record at once each keep their take, even if that makes nine" {
  (tab, other) = (open_at(4), open_at(4))
  for number in 1..=7 { tab.store_file("takes/{number}", stored_text(number).bytes) }
  for key in ["r", "s"] {
    for each_tab in [tab, other] { each_tab.press(key) }
  }

  for each_tab in [tab, other] {
    wait(1s)
    each_tab.press("r")
  }

  expect numbers(tab) == "123456789" and take_list(tab) == take_list(other)
  expect take_list(tab).ends_with("Take 8 | 0:01 | Take 9 | 0:02")
}
