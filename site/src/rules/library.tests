import ./bend { Bend }
import ./instrument { Instrument }

fn silence() -> Performance {
  start = Instrument(:carpenter, Bend { dip: 200, curl: 700 }).pose()
  Performance { start, moves: [], length_ms: 0 }
}

fn named(names: [Str]) -> List<Entry> {
  names.map(name => Entry { id: name, name, rank: 0, length_ms: 0 })
}

test "a new take gets the lowest number whose name is free" {
  expect free_number([]) == 1 and free_number(named(["Take 3", "Take 1", "Take 1"])) == 2
  expect free_number(named(["Take 2", "Take 1"])) == 3
  expect free_number(named(["Take 10", "Take 01", "Take 1 again"])) == 1
}

test "takes are listed as they were made, whatever the clock and their ids say" {
  var takes = Map<Text, Take>()
  for (id, ms) in [("d", 5000), ("c", 5000), ("b", -70), ("a", 9000)] {
    now = Moment.checked_from_ms(ms) else panic("that's a moment")
    takes[id] = new_take(oldest_first(takes), silence(), now)
  }

  expect oldest_first(takes).map(entry => entry.id).join("") == "dcba"
}

test has_room {
  7, false => true
  7, true  => false
  6, true  => true
  8, false => false
  9, false => false
}

test "a length is given to the nearest second" {
  texts = [0, 4960, 5499, 59_500, 180_000].map(ms => {
    Entry { id: "", name: "", rank: 0, length_ms: ms }.length_text()
  })

  expect texts.join(" ") == "0:00 0:05 0:05 1:00 3:00"
}

fn renamed(typed: Str) -> Text {
  var named_take = Take { name: "Old", rank: 0, performance: silence() }
  named_take.rename(typed)
  named_take.name
}

test "a name is trimmed and has up to 40 characters, and a blank one leaves the old" {
  expect renamed("  Sad waltz ") == "Sad waltz"
  expect renamed(each("", "   ", "\u{a0}\u{3000}")) == "Old"
  letter = each("a", "e\u{301}", "🪚")
  expect renamed(letter.repeat(40)) == letter.repeat(40)
  expect renamed(letter.repeat(41)) == letter.repeat(40)
}
