// What a player can do to a saw. A take is a list of these, frames and all, so a replay goes
// through the very states that the player did, at whatever rate it's shown.
import ./bend { Bend, Curl, Dip, least_dip }
import ./bow { Slide }
import ./instrument { Hands, Instrument }
import ./saw { Saw }

pub const longest_take_ms = 180_000

// The milliseconds since a take began.
pub type TakeTime = Int where 0 <= it <= longest_take_ms

// A frame lasts a whole number of microseconds, so that it's stored exactly.
pub const longest_frame_micros = 100_000
pub type FrameTime = Int where 0 <= it <= longest_frame_micros

pub type Move = strike | take_up(Saw) | aim_at(Bend) | frame(Hands, FrameTime)

pub fn Move.make_on(self, edit instrument: Instrument) {
  claim instrument.aim == (if self is :aim_at(bend) { bend } else { old instrument.aim })

  match self {
    :strike => instrument.strike()
    :take_up(saw) => instrument.take_up(saw)
    :aim_at(bend) => instrument.aim_at(bend)
    :frame(hands, micros) => instrument.advance(hands, F64(micros) / 1e6)
  }
}

// This is `make_on` in a form that a claim can call.
pub fn after(take instrument: Instrument, move: Move) -> Instrument {
  move.make_on(edit instrument)
  instrument
}

// What a move does doesn't depend on how many blows came before it.
pub proof fn counts_change_nothing(
  instrument: Instrument,
  move: Move,
  strikes: u32,
  clanks: u32,
  hushes: u32,
) {
  claim if after(instrument, move) returns next {
    if after(instrument.recounted(strikes, clanks, hushes), move) returns other {
      identical(other, next.recounted(strikes, clanks, hushes))
    }
  }

  if after(instrument, move) returns next
      and after(instrument.recounted(strikes, clanks, hushes), move) returns other {
    if move is :frame(_, _) {
      prove identical(other.blade, next.blade)
      prove identical(other.bow, next.bow)
      prove identical(other.level, next.level)
      prove other.clanks == next.clanks +% clanks
    }
  }
}

// A long take has 50,000 moves, so each is kept with its time as one number. Its last eight digits
// are the move: one for its kind, and seven for its details. Stored takes depend on this form.
pub type Packed = Int where unpack(it) is not none

pub fn pack(ms: TakeTime, move: Move) -> Packed {
  claim unpack(result) == some((ms, move))

  (kind, details) = match move {
    :strike => (0, 0)
    :take_up(saw) => (1, Int(saw))
    :aim_at(bend) => (2, (bend.dip - least_dip) * 10_000 + bend.curl)
    :frame(hands, micros) => (3, micros * 16 + number_of(hands))
  }

  ms * 100_000_000 + kind * 10_000_000 + details
}

pub fn unpack(packed: Int) -> (TakeTime, Move)? {
  if packed < 0 { return none }
  details = packed % 10_000_000
  move: Move = match packed / 10_000_000 % 10 {
    0 => :strike
    1 => :take_up(try Saw.all.get(details))
    2 => :aim_at(Bend {
      dip: try Dip.of(details / 10_000 + least_dip),
      curl: try Curl.of(details % 10_000),
    })
    3 => :frame(hands_of(details % 16), try FrameTime.of(details / 16))
    else => return none
  }

  (try TakeTime.of(packed / 100_000_000), move)
}

fn number_of(hands: Hands) -> Int {
  4 * Int(hands.slide)
    + (if hands.is_bowing { 2 } else { 0 })
    + (if hands.is_trembling { 1 } else { 0 })
}

fn hands_of(number: Int) -> Hands {
  Hands { slide: Slide.all[number / 4], is_bowing: number % 4 >= 2, is_trembling: number % 2 == 1 }
}

test "a move reads back as it was packed" (ms: TakeTime, move: Move) {
  expect unpack(pack(ms, move)) == some((ms, move))
}

test "the stored form of a move stays as it is" {
  expect pack(1000, :strike) == 1000_0_0000000
  saws: List<Saw> = [:timber, :carpenter, :tenon, :needle]
  for i, saw in saws { expect pack(0, :take_up(saw)) == 1_0000000 + i }
  expect pack(180_000, :aim_at(Bend { dip: 460, curl: 1000 })) == 180_000_2_580_1000
  expect pack(7, :frame(Hands { slide: :toward_tip, is_bowing: true }, 100_000)) == 7_3_1600010
}

test "a number that's no move isn't read as one" {
  expect unpack(
    each(-1, 4_0000000, 1_0000004, 2_581_0000, 2_000_1001, 3_1600016, 180_001_0_0000000)
  ) is none
}
