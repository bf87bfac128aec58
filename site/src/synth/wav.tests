import codec
import ../rules/bend { Bend }
import ../rules/moves { Move }
import ../rules/performance { Session }
import ./listening { excerpt, peak, seconds_of, strength }

const arch = Bend { dip: 200, curl: 0 }

fn strength_at(file: [u8], seconds: F64, hertz: F64) -> F64 {
  strength(excerpt(file, seconds, seconds + 0.05), hertz, 44_100.0)
}

test "the header says stereo, 16 bits and 44.1 kHz, and gives the sizes" {
  expect codec.hex(header(1000))
    == "524946460c04000057415645666d7420100000000100020044ac000010b102000400100064617461e8030000"
}

test "a file starts with its take, and runs on until the last note and its echo have died" {
  var session = Session()
  session.hold(Hands {}, 1)
  session.make(:strike)
  session.hold(Hands {}, 2)
  session.make(:aim_at(Bend { dip: 300, curl: 800 }))
  session.hold(Hands {}, 2)
  file = render(session.performance())
  expect file.le32(40) == u32(file.size - 44)
  expect peak(excerpt(file, 0.0, 0.999)) == 0.0 and peak(excerpt(file, 1.0, 1.02)) > 0.1
  expect strength_at(file, 2.0, 742.2) > 0.2 and strength_at(file, 2.0, 824.1) < 0.02
  expect strength_at(file, 4.0, 824.1) > 0.1 and strength_at(file, 4.0, 742.2) < 0.02
  expect excerpt(file, 2.0, 2.1) != excerpt(file, 2.0, 2.1, channel: 1)

  end = seconds_of(file)
  expect 14.0 < end < 19.0 and peak(excerpt(file, end - 0.2, end)) == 0.0
  expect 0.0 < peak(excerpt(file, end - 0.5, end)) < 0.001
}

test "a lost S gives one clank and no echo, and the file still lasts as long as its take" {
  var session = Session()
  session.make(:strike)
  session.hold(Hands {}, 1)
  session.make(:aim_at(arch))
  session.hold(Hands {}, 2)
  file = render(session.performance())
  expect strength_at(file, 0.9, 742.2) > 0.2 and 3.0 < seconds_of(file) < 3.5
  thuds = List.filled_by(59, i => strength_at(file, 0.05 * F64(i), 127.0) > 0.05)
  expect List.filled_by(58, i => thuds[i + 1] and not thuds[i]).count(it => it) == 1
  expect peak(excerpt(file, 1.9, 3.0)) == 0.0
}

test "a note that was ringing has no knock, and one that's struck at the very start has" {
  var earlier = Session()
  earlier.make(:strike)
  struck = render(earlier.performance())
  ringing = render(Session(saw: earlier.saw).performance())
  expect strength_at(struck, 0.0, 190.0) > 0.02 and strength_at(ringing, 0.0, 190.0) < 0.004
  expect strength_at(ringing, 0.05, 742.2) > 0.3
}

type Ending = scrape | clank | lost_s

test "a take that ends on a scrape, a clank or a glide that loses the S isn't cut short" {
  var session = Session()
  match each(Ending.all) {
    :scrape => session.hold(Hands { slide: :toward_heel, is_bowing: true }, 4)
    :clank => {
      session.make(:aim_at(arch))
      session.hold(Hands {}, 1)
      session.make(:strike)
    }
    :lost_s => for move in [Move.strike, Move.aim_at(arch)] { session.make(move) }
  }

  file = render(session.performance())
  (length, end) = (F64(session.performance().length_ms) / 1000.0, seconds_of(file))
  expect peak(excerpt(file, length, end)) > 0.03 and peak(excerpt(file, end - 0.2, end)) == 0.0
  expect end < length + 3.0
}
