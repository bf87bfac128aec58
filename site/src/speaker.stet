// Keeps a Duet on the browser's audio thread, and tells it what the saws are doing.
import browser
import sound
import ./studio/own_saw
import ./studio/partner
import ./studio/piece
import ./synth/duet { Duet }

// This is a port so that the page tests, which can't hear, can play with no sound.
pub port Audio {
  state() -> available | missing | muted
}

pub data WebAudio {}

pub WebAudio is Audio {
  fn state(self) -> Audio.state {
    // A page that isn't served by https has no worklets.
    has_audio = window.supports("AudioContext") and window.supports("AudioWorkletNode")
    if has_audio { :available } else { :missing }
  }
}

pub type Volume = Int where 0 <= it <= 100

pub table Trouble | message: Str {
  cannot_start    | "The sound couldn't start. It needs https and a recent browser."
  not_loaded      | "The sound couldn't be loaded. Check your connection, and play to try again."
}

var context: AudioContext? = none
pub var volume: Volume = 80
pub var trouble: Trouble? = none

pub fn set_volume(percent: Volume) { @volume = percent }

// A browser allows sound only after a click, a tap or a key, so each of those calls this.
pub action wake() {
  restart if running

  state = Audio.state()
  if state is not :available {
    @trouble = if state is :muted { none } else { :cannot_start }
  } else if @context is some(context) {
    if context.state != :running {
      await context.resume() catch _ { @trouble = :cannot_start }
    }
  } else {
    speak()
  }
}

action speak() {
  restart if running

  audio = AudioContext()
  @context = audio
  sample_rate = F64(audio.sample_rate)
  (own_so_far, partner_so_far) = (own_saw.sound, partner.sound)
  kept = await sound.keep(
    audio,
    () => Duet.after(own_so_far, partner_so_far, sample_rate),
    Duet.fill,
    channels: 2,
  )
  var (node, duet) = kept else return give_up(audio)
  node.connect(audio.destination)
  @trouble = none
  loop {
    (latest, gain) = (own_saw.sound, (F64(@volume) / 100.0).powi(2))
    (own_cues, partner_cues) = piece.collect_cues()
    await duet.run((edit it) => it.tell(own_cues, partner_cues, gain))

    // A tab that has just been hidden gets no frame in which to tell of its hush.
    await race(
      () => { _ = await Window.next_frame() },
      () => { await until own_saw.sound.hushes != latest.hushes },
    )
  }
}

// A context remembers that its script failed to load, so the next try needs a new one.
action give_up(audio: AudioContext) {
  overlap if running

  // Closing it would fail a `resume` that's under way.
  wake.stop()
  @context = none
  @trouble = :not_loaded
  await audio.close()
}
