// The takes that are kept, with their names and their order.
import json { Json }
import unicode
import ./performance { Performance }

pub const most_takes = 8
const longest_name = 40

// `rank` puts the takes in order. It's the time when one was made, in milliseconds.
pub data Take { name: Text, rank: Int where 0 <= it <= 1 << 60, performance: Performance }
pub Take is Json { is_saved = true }

// What the list shows of the take that's stored under `id`.
pub data Entry { key id: Text, name: Text, rank: Int, length_ms: Int }

pub fn oldest_first(takes: Map<Text, Take>) -> List<Entry> {
  takes
    .map((id, it) => Entry {
      id,
      name: it.name,
      rank: it.rank,
      length_ms: it.performance.length_ms,
    })
    .sorted_by(entry => (entry.rank, entry.id[..]))
}

// A new take comes last, even if the clock has been put back.
pub fn new_take(entries: [Entry], take performance: Performance, now: Moment) -> Take {
  claim every entry in entries { result.name != entry.name and result.rank > entry.rank }

  last = entries.map(entry => entry.rank).max() else 0
  Take { name: "Take {free_number(entries)}", rank: max(now.ms(), last + 1), performance }
}

fn free_number(entries: [Entry]) -> Int {
  claim result >= 1 and every entry in entries { entry.name != "Take {result}" }
  claim every lower in 1..result {
    any entry in entries { entry.name == "Take {lower}" }
  }

  var number = 1
  while entries.any(entry => entry.name == "Take {number}") { number += 1 }
  number
}

// An emoji, or a letter with its accents, counts as one character.
pub fn shortened(typed: Str) -> Str { unicode.first_graphemes(typed, longest_name) }

// A blank name leaves the old one.
pub fn Take.rename(edit self, typed: Str) {
  claim identical(self, Take { ..old self, name: @name })

  name = shortened(unicode.trim(typed))
  if not name.is_empty() { @name = name }
}

pub fn has_room(kept: Size, is_recording: Bool) -> Bool {
  kept + (if is_recording { 1 } else { 0 }) < most_takes
}

pub fn clock_text(seconds: Int) -> Text { "{seconds / 60}:{(seconds % 60).zero_pad(2)}" }

// This is to the nearest second.
pub fn Entry.length_text(self) -> Text { clock_text((@length_ms + 500) / 1000) }
