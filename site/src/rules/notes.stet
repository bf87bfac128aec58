// Pitches are counted in semitones, as in MIDI, where 69 is the A at 440 Hz. A note is a pitch
// that's a whole number.

const letters: List<Text> = ["C", "C♯", "D", "D♯", "E", "F", "F♯", "G", "G♯", "A", "A♯", "B"]

pub fn pitch_of(hertz: F64) -> F64 { 69.0 + 12.0 * (hertz / 440.0).log2() }

pub fn nearest(pitch: F64) -> Int { pitch.round().to_int_clamped(0, 127) }

// How far a pitch is above its nearest note, in hundredths of a semitone.
pub fn cents_off(pitch: F64) -> Int { (100.0 * (pitch - pitch.round())).round().to_int_clamped() }

pub fn is_in_tune(cents: Int) -> Bool { cents.abs() <= 5 }

pub fn letter(note: Int) -> Text { letters[note.floor_mod(12)] }
pub fn name(note: Int) -> Text { "{letter(note)}{note.floor_div(12) - 1}" }
pub fn is_sharp(note: Int) -> Bool { letter(note).ends_with("♯") }

expect name(nearest(pitch_of(261.63))) == "C4" and name(nearest(pitch_of(246.94))) == "B3"
expect name(nearest(pitch_of(1480.0))) == "F♯6"
expect cents_off(pitch_of(445.0)) == 20 and cents_off(pitch_of(435.0)) == -20
expect is_sharp(61) and not is_sharp(64)
