// Keeps a Duet on the browser's audio thread, and tells it what the saws are doing.
import browser
import sound
import ./studio
import ./synth/duet { Duet }

// This is a port so that the page tests, which can't hear, can play with no sound.
pub port Audio {
  state() -> available | missing | muted
}

pub data WebAudio {}

pub WebAudio is Audio {
  fn state(self) -> Audio.state {
    if window.supports("AudioContext") { :available } else { :missing }
  }
}

pub type Volume = Int where 0 <= it <= 100

var context: AudioContext? = none
pub var volume: Volume = 80
pub var has_failed = false

pub fn set_volume(percent: Volume) { @volume = percent }

// A browser allows sound only after a click, a tap or a key, so each of those calls this.
pub action wake() {
  restart if running

  state = Audio.state()
  if state is not :available {
    @has_failed = state is not :muted
  } else if @context is some(context) {
    if context.state != :running {
      await context.resume() catch _ { @has_failed = true }
    }
  } else {
    @context = AudioContext()
  }
}

task speak {
  run while @context is not none

  audio = @context else return
  sample_rate = F64(audio.sample_rate)
  var (node, duet) = await sound.keep(audio, () => Duet(sample_rate), Duet.fill, channels: 2) else {
    @has_failed = true
    return
  }

  node.connect(audio.destination)
  loop {
    (latest, gain) = (studio.sound, (F64(@volume) / 100.0).powi(2))
    (own, partner) = studio.collect_cues()
    await duet.run((edit it) => it.tell(own, partner, gain))

    // A tab that has just been hidden gets no frame in which to tell of its hush.
    await race(
      () => { _ = await Window.next_frame() },
      () => { await until studio.sound.hushes != latest.hushes },
    )
  }
}
