// Keeps a Duet on the browser's audio thread, and tells it what the saws are doing.
import browser
import sound
import worker { Kept }
import ./studio/own_saw
import ./studio/partner
import ./studio/piece
import ./synth/duet { Duet }

// This is a port so that the page tests, which can't hear, can play with no sound.
pub port Audio {
  state() -> available | missing | muted
}

pub data WebAudio {}

pub WebAudio is Audio {
  fn state(self) -> Audio.state {
    // A page that isn't served by https has no worklets.
    has_audio = window.supports("AudioContext") and window.supports("AudioWorkletNode")
    if has_audio { :available } else { :missing }
  }
}

pub type Volume = Int where 0 <= it <= 100

pub table Trouble | message: Str {
  cannot_start    | "The sound couldn't start. It needs https and a recent browser."
  not_loaded      | "The sound couldn't be loaded. Check your connection, and play to try again."
}

var context: AudioContext? = none
pub var volume: Volume = 80
pub var trouble: Trouble? = none

pub fn set_volume(percent: Volume) { @volume = percent }

// A browser allows sound only after a click, a tap or a key, so each of those calls this. The call
// that loads the Duet stays to feed it, since a Kept ends with the action that made it.
pub action wake() {
  overlap if running

  state = Audio.state()
  if state is not :available {
    @trouble = if state is :muted { none } else { :cannot_start }
  } else if @context is some(context) {
    if await refuses_to_run(context) { @trouble = :cannot_start }
  } else if await load() is some(duet) {
    @trouble = none
    await feed(duet)
  } else {
    @trouble = :not_loaded
  }
}

fn refuses_to_run(context: AudioContext) -> Bool {
  if context.state == :running { return false }

  // Discarding a context also fails a `resume` that's under way, and that's no refusal.
  await context.resume() catch _ { return @context == context }
  false
}

// Returns none if the audio thread's script couldn't be loaded.
fn load() -> Kept<Duet>? {
  audio = AudioContext()
  @context = audio
  sample_rate = F64(audio.sample_rate)
  (own_so_far, partner_so_far) = (own_saw.sound, partner.sound)
  kept = await sound.keep(
    audio,
    () => Duet.after(own_so_far, partner_so_far, sample_rate),
    Duet.fill,
    channels: 2,
  )
  (node, duet) = take kept else {
    discard(audio)
    return none
  }

  node.connect(audio.destination)
  duet
}

// A context remembers that its script failed to load, so the next try needs a new one.
action discard(audio: AudioContext) {
  overlap if running

  @context = none
  await audio.close()
}

// Tells the Duet what the saws are doing, on every frame from now on.
fn feed(take duet: Kept<Duet>) {
  loop {
    (latest, gain) = (own_saw.sound, (F64(@volume) / 100.0).powi(2))
    (own_cues, partner_cues) = piece.collect_cues()
    await duet.run((edit it) => it.tell(own_cues, partner_cues, gain))

    // A tab that has just been hidden gets no frame in which to tell of its hush.
    await race(
      () => { _ = await Window.next_frame() },
      () => { await until own_saw.sound.hushes != latest.hushes },
    )
  }
}
