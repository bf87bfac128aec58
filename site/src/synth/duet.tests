import ../rules/instrument { Singing }
import ./listening { peak, strength }

const rate = 48_000.0

fn note(hertz: F64, level: F64 = 1.0) -> Sound { Sound { singing: Singing { hertz, level } } }

// Returns the left channel.
fn Duet.listen(edit self, blocks: Int) -> List<F64> {
  var samples = List<F64>(), block = List.filled(256, F32(0))
  for _ in 0..blocks {
    @fill(edit block)
    for at in 0..256 by 2 { samples.push(F64(block[at])) }
  }

  samples
}

// A frame here is 16 ms.
fn Duet.play(edit self, own: Sound, partner: Sound, frames: Int, volume: F64 = 1.0) -> List<F64> {
  var samples = List<F64>()
  for _ in 0..frames {
    @tell([Cue { sound: own }], [Cue { sound: partner }], volume)
    samples += @listen(6)
  }

  samples
}

test "one saw alone sounds just as its voice does, however loud" {
  var duet = Duet(rate), voice = Voice(rate), block = List.filled(256, F32(0))
  for blows in 1..=100 {
    sound = Sound { ..note(440.0), strikes: u32(blows), clanks: u32(blows) }
    duet.tell([Cue { sound }], [], 1.0)
    voice.tell(sound, 1.0)
    voice.fill(edit block)
    for i, sample in duet.listen(1) { expect sample.is_near(F64(block[2 * i]), 1e-9) }
  }
}

test "two notes are both heard, and the volume governs both" {
  var duet = Duet(rate)
  for volume in [1.0, 0.25, 0.0] {
    samples = duet.play(note(881.8), note(742.2), 60, volume: volume)[24_000..]
    for hertz in [881.8, 742.2] {
      expect strength(samples, hertz, rate).is_near(0.32 * volume, 0.1 * volume + 1e-6)
    }
  }
}

// Each saw goes from one sound to another, and this is what's heard from then on.
fn heard_after(own: (Sound, Sound), partner: (Sound, Sound)) -> List<F64> {
  var duet = Duet(rate)
  _ = duet.play(own.0, partner.0, 30)
  duet.play(own.1, partner.1, 30)
}

test "a clank or a change of saw on one never cuts the other's note or echo" {
  upset = (note(881.8, level: 0.2), each(Sound { clanks: 1 }, note(300.0, level: 0.0)))
  steady = (note(742.2, level: 0.5), note(742.2, level: each(0.5, 0.0)))
  (own, partner) = each((upset, steady), (steady, upset))
  silent = (Sound {}, Sound {})
  expect peak(heard_after(steady, silent)[14_400..]) > 0.001
  (first, second) = (heard_after(own, silent), heard_after(silent, partner))
  for i, sample in heard_after(own, partner) { expect sample.is_near(first[i] + second[i], 1e-6) }
}

test "two saws don't clip, in unison or under a hail of blows" {
  var duet = Duet(rate)
  low = note(each(220.0, 440.0, 600.0))
  expect 0.5 < peak(duet.play(low, low, 60)) < 0.99
  for blows in 1..=50 {
    sound = Sound { ..low, scrape: 1.0, strikes: u32(blows), clanks: u32(blows) }
    expect peak(duet.play(sound, sound, 1)) < 0.999
  }
}

test "a note and a clank that come in one slow frame are heard in turn" {
  var duet = Duet(rate)
  _ = duet.play(note(742.2, level: 0.0), Sound {}, 10)
  struck = Cue { sound: Sound { ..note(742.2), strikes: 1 }, seconds_ago: 0.06 }
  duet.tell([struck, Cue { sound: Sound { strikes: 1, clanks: 1 }, seconds_ago: 0.01 }], [], 1.0)
  (first, second) = (duet.listen(18), duet.listen(18))
  expect strength(first, 742.2, rate) > 0.2 and strength(first, 127.0, rate) < 0.02
  expect strength(second, 742.2, rate) < 0.1 and strength(second, 127.0, rate) > 0.1
}

test "after a stall, the latest sound isn't kept waiting" {
  var duet = Duet(rate)
  duet.tell([Cue { sound: Sound {}, seconds_ago: 2.0 }, Cue { sound: note(440.0) }], [], 1.0)
  expect peak(duet.listen(36)) > 0.2
}
