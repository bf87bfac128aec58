// The saw that's being played, and the loop that moves it on.
import ./held
import ./rules/bend { Bend }
import ./rules/instrument { Instrument }
import ./rules/saw { Saw }
import ./rules/tuning

// A hidden tab gets no frames, so a longer gap than this counts as this.
const longest_frame_ms = 100.0

var instrument = Instrument(:carpenter, Bend { dip: 200, curl: 700 })

pub live aim = @instrument.aim
pub live blade = @instrument.blade
pub live saw = @blade.saw
pub live bow = @instrument.bow
pub live level = @instrument.level
pub live seconds_alive = @instrument.seconds_alive
pub live sound = @instrument.sound()

pub fn bend_to(bend: Bend) { @instrument.aim_at(bend) }
pub fn tune_up() { bend_to(tuning.tuned(@saw, @aim)) }
pub fn take_up(chosen: Saw) { @instrument.take_up(chosen) }
pub fn strike() { @instrument.strike() }

task play {
  var last_frame = await Window.next_frame()
  loop {
    now = await Window.next_frame()
    @instrument.advance(held.hands, min(now - last_frame, longest_frame_ms) / 1000.0)
    last_frame = now
  }
}
