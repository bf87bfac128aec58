import ./bend { Dip }
import ./instrument { Hands }

// A saw that's played with the switch on. `has_lost_s` is true once any frame has had no S.
type Session { instrument: Instrument, tuner: Tuner, has_lost_s: Bool = false }

// Strikes a bend as its half second runs out.
fn Session.new(saw: Saw, bend: Bend) -> Session {
  var session = Session { instrument: Instrument(saw, bend), tuner: :off }
  session.tuner.toggle(Clock.monotonic() - 500ms)
  session.instrument.strike()
  session
}

fn Session.play(edit self, frames: Int, frame_rate: Int, is_trembling: Bool = false) {
  for _ in 0..frames {
    if @tuner.advance(@instrument, is_trembling, Clock.monotonic()) is some(aim) {
      @instrument.aim_at(aim)
    }

    @instrument.advance(Hands { is_trembling }, 1.0 / F64(frame_rate))
    if @instrument.blade.spot is none { @has_lost_s = true }
  }
}

// Plays for a second, in which the S is kept and nothing is heard but the first strike.
fn Session.ease(edit self, frame_rate: Int, is_trembling: Bool = false) {
  @play(frame_rate, frame_rate, is_trembling: is_trembling)
  expect not @has_lost_s and @instrument.clanks == 0 and @instrument.strikes == 1
}

// A search of every bend found these. From each, E's own glide loses the S at some frame rate.
const on_the_edge: List<(Saw, Int, Int)> = [
  (:timber, -119, 413),
  (:timber, -118, 411),
  (:timber, -117, 409),
  (:tenon, -119, 402),
  (:tenon, -118, 400),
  (:tenon, -118, 401),
]

test "easing along the edge of the S doesn't cut the corner" {
  (saw, dip, curl) = each(on_the_edge)
  bend = Bend { dip, curl }
  var session = Session(saw, bend)
  session.ease(each(15, 60, 144, 360))
  expect session.instrument.blade.bend == tuned(saw, bend) and session.tuner == :settled
}

test "easing waits for the end of a tremble that would lose the S at the new bend" {
  (saw, bend) = each(
    (Saw.needle, Bend { dip: 0, curl: 143 }),
    (Saw.carpenter, Bend { dip: -96, curl: 344 }),
    (Saw.tenon, Bend { dip: 287, curl: 17 }),
  )
  var session = Session(saw, bend)
  session.ease(60, is_trembling: true)
  expect session.instrument.aim == bend
  session.ease(60)
  expect session.instrument.blade.bend == tuned(saw, bend)
}

fn least_curl(saw: Saw, dip: Dip) -> Int {
  var curl = 0
  while Blade(saw, Bend { dip, curl }).spot is none { curl += 1 }
  curl
}

// Trembles for `frames`, from when the half second runs out.
fn trembled(bend: Bend, frame_rate: Int, frames: Int) -> Instrument {
  var session = Session(:carpenter, bend)
  session.play(frames, frame_rate, is_trembling: true)
  session.instrument
}

test "a tremble that's losing the S already doesn't hold it up" {
  bend = Bend { dip: -100, curl: least_curl(:carpenter, -100) }

  // A shake lasts 11 frames.
  expect trembled(bend, 60, 11).aim == tuned(:carpenter, bend)
}

test "one frame that falls on the very peak of a shake doesn't end the wait" {
  bend = Bend { dip: -90, curl: 322 }
  expect trembled(bend, 16, 5).blade.spot is none
  expect trembled(bend, 16, 32).aim == bend
}

type Margin = Int where 0 <= it <= 20
type FrameRate = Int where 15 <= it <= 240

test "just inside the S, easing keeps the S and ends where E does" (
  saw: Saw,
  dip: Dip,
  margin: Margin,
  frame_rate: FrameRate,
) {
  bend = Bend { dip, curl: least_curl(saw, dip) + margin }
  var session = Session(saw, bend)
  session.ease(frame_rate)
  expect session.instrument.aim == tuned(saw, bend)
}

test "it waits for the whole half second, and for a glide to end" {
  (start, sharp) = (Clock.monotonic(), Bend { dip: 215, curl: 700 })
  var tuner = Tuner.waiting(start), gliding = Instrument(:carpenter, Bend { dip: 215, curl: 0 })
  gliding.aim_at(sharp)
  expect tuner.advance(Instrument(:carpenter, sharp), false, start + 499ms) is none
  expect tuner.advance(gliding, false, start + 500ms) is none
  expect tuner.advance(Instrument(:carpenter, sharp), false, start + 500ms)
    == Bend { dip: 199, curl: 708 }
}
