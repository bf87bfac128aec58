import ../rules/instrument { Singing }
import ./listening { peak }

fn note(hertz: F64, level: F64 = 1.0) -> Sound { Sound { singing: Singing { hertz, level } } }

// Returns the left channel. As on the page, the voice is told of `sound` again and again.
fn Voice.record(edit self, sound: Sound?, seconds: F64, volume: F64 = 1.0) -> List<F64> {
  var samples = List<F64>(), block = List.filled(256, F32(0))
  while F64(samples.size) < seconds * @sample_rate {
    if sound is some(told) { @tell(told, volume) }
    @fill(edit block)
    for at in 0..256 by 2 { samples.push(F64(block[at])) }
  }

  samples
}

fn cycles(samples: [F64]) -> Int {
  var count = 0
  for i in 1..samples.size {
    if samples[i - 1] < 0.0 <= samples[i] { count += 1 }
  }

  count
}

test "it sings the pitch that it's told, at any sample rate, and follows a bend" {
  var voice = Voice(each(44_100.0, 48_000.0))
  for hertz in [220.0, 941.0] {
    _ = voice.record(note(hertz), 0.5)
    expect F64(cycles(voice.record(note(hertz), 1.0))).is_near(hertz, 2.0)
  }
}

test "a sudden change of pitch or level makes no click" {
  var voice = Voice(48_000.0)
  samples = voice.record(note(220.0), 0.1)
    + voice.record(note(330.0, level: 0.1), 0.1)
    + voice.record(Sound {}, 0.1)
  for i in 1..samples.size { expect (samples[i] - samples[i - 1]).abs() < 0.02 }
}

test "a clank is low and short, and no note or echo outlasts it" {
  var voice = Voice(48_000.0)
  _ = voice.record(note(880.0, level: each(0.0, 1.0)), 0.5)
  clank = voice.record(Sound { clanks: 1 }, 0.3)
  expect peak(clank) > 0.2 and cycles(clank) < 100
  expect peak(voice.record(Sound { clanks: 1 }, 0.3)) < 0.001
}

// Returns what's heard from the clank on, when the S is lost for `gap` seconds.
fn lose_and_regain_the_s(level: F64, gap: F64) -> List<F64> {
  var voice = Voice(48_000.0)
  _ = voice.record(note(742.0, level: level), 0.5)
  voice.record(Sound { clanks: 1 }, gap)
    + voice.record(Sound { ..note(742.0, level: 0.0), clanks: 1 }, 0.6)
}

// From 0.2 s on, it sounds just as if there had never been a note. A gap of 0 is an S that was lost
// and found again between two reports.
test "a dead note's echo doesn't come back with the S, however soon that is" {
  gap = each(0.0, 0.016, 0.1, 0.3)
  (heard, clank_alone) = (lose_and_regain_the_s(1.0, gap), lose_and_regain_the_s(0.0, gap))
  for i in 9600..heard.size { expect heard[i].is_near(clank_alone[i], 1e-6) }
}

test "nor does an echo come back if its note ended before the S was lost, with no clank" {
  var voice = Voice(48_000.0)
  _ = voice.record(note(742.0), 0.5)
  expect peak(voice.record(note(742.0, level: 0.0), 0.3)[9600..]) > 0.001
  _ = voice.record(Sound {}, each(0.1, 0.4))
  expect peak(voice.record(note(742.0, level: 0.0), 0.5)) < 1e-6
}

test "a note that follows a clank sounds at once, and has an echo of its own" {
  var voice = Voice(48_000.0)
  _ = voice.record(Sound { clanks: 1 }, 0.1)
  next = Sound { ..note(440.0), clanks: 1 }
  expect peak(voice.record(next, 0.05)) > 0.3
  _ = voice.record(next, 0.5)
  expect peak(voice.record(Sound { ..note(440.0, level: 0.0), clanks: 1 }, 0.3)[9600..]) > 0.001
}

test "a hush ends the note and its echo, and the next note has an echo of its own" {
  var voice = Voice(48_000.0)
  _ = voice.record(note(742.0), 0.5)
  hushed = Sound { ..note(742.0, level: 0.0), hushes: 1 }
  heard =
    voice.record(hushed, 0.01) + voice.record(none, each(0.0, 0.3, 2.0)) + voice.record(hushed, 0.6)
  expect peak(heard[9600..]) < 1e-6
  _ = voice.record(Sound { ..note(742.0), hushes: 1 }, 0.5)
  expect peak(voice.record(hushed, 0.3)[9600..]) > 0.001
}

test "a scrape can be heard, but is well under a note" {
  var voice = Voice(48_000.0)
  expect peak(voice.record(note(440.0, level: 0.0), 0.2)) < 1e-9
  expect 0.05 < peak(voice.record(Sound { ..note(440.0, level: 0.0), scrape: 1.0 }, 0.5)) < 0.2
}

test "the note stops if the page goes quiet" {
  var voice = Voice(48_000.0)
  _ = voice.record(note(440.0), 0.1)
  expect peak(voice.record(none, 0.7)) > 0.3
  expect peak(voice.record(none, 0.1)) < 0.001
}

test "a hail of blows doesn't clip, and no volume means no sound" {
  var voice = Voice(48_000.0)
  for blows in 1..=100 {
    sound = Sound { ..note(440.0), strikes: u32(blows), clanks: u32(blows) }
    expect peak(voice.record(sound, 0.008)) < 1.0
  }

  _ = voice.record(note(440.0), 0.2, volume: 0.0)
  expect peak(voice.record(note(440.0), 0.1, volume: 0.0)) < 1e-6
}
